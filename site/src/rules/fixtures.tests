// Studies just as the page saved them in January 2027. People have such studies in their browsers
// and files, so never write these again: if a test of them fails, carry the saved studies over.
pub const saved_turns: Str = embed "fixtures/2027-01-turns.json"
pub const saved_meeting: Str = embed "fixtures/2027-01-meeting.json"
pub const saved_apostrophes: Str = embed "fixtures/2027-01-apostrophes.json"
