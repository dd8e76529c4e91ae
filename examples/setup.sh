#!/bin/sh
# A pretend installer to try scripts on. It changes nothing, and its server is busy the first time.
set -e
[ -t 0 ] || { echo "This installer needs a terminal."; exit 1; }

printf '\033[1mWidget setup\033[0m\nAccept the license? [y/n] '
read -r answer
[ "$answer" = y ] || exit 1
printf 'Install into [/opt/widget]: '
read -r folder

printf 'License key: '
read -r key
printf 'The server is busy.\nLicense key: '
read -r key
[ "$key" = 1234 ] || { echo "error: the key is invalid"; exit 1; }
echo "Installed version 2.4 in $folder"
