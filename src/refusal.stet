// Why a run was given up before its command had started. This is shown after "parley: ".
pub data Refusal { message: Text }

pub fn refusal(message: Str) -> Refusal { Refusal { message } }
