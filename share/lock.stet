// The server refuses a change to a confirmed job in these words, and the job's form warns in them.
pub fn lock_notice(session_name: Str) -> Text {
  "This job is confirmed for {session_name}, so its room, scores and date are locked."
}
