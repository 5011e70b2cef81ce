// The English words that show whether a juror is asking for a date or only mentioning it.

// What a word says about a date that comes next.
pub type Lead =
  | asks     // "I'd prefer 5 April"
  | may_ask  // "I could serve 5 April", but not "I was told to serve 5 April"
  | toward   // "defer me to 5 April", but not "I fly to 5 April's meeting"
  | unrelated

pub table lead_of(word: Str) -> Lead {
  "prefer" or "preferred" or "preference" or "request" or "requested" or "requesting" => :asks
  "like" or "want" or "choose" or "suggest" or "propose" or "proposed" or "new" => :asks
  "available" or "free"     => :asks
  "serve" or "attend" or "come" or "report" or "do" or "make" or "manage" => :may_ask
  "to" or "until" or "till" => :toward
  else                      => :unrelated
}

// These may come between a date and the word that leads to it.
pub fn is_filler(word: Str) -> Bool {
  is_weekday(word)
    or word is "the" | "a" | "of" | "on" | "in" | "during" | "from" | "week" | "date" | "w" | "c"
    or word is "start" | "starts" | "starting" | "beginning" | "commencing" | "instead"
    or word is "is" | "be" | "would" | "will" | "does" | "much" | "maybe" | "perhaps"
}

pub fn is_weekday(word: Str) -> Bool {
  word is "monday" | "tuesday" | "wednesday" | "thursday" | "friday" | "saturday" | "sunday"
    or word is "mon" | "tue" | "wed" | "thu" | "fri" | "sat" | "sun"
}

pub fn begins_clause(word: Str) -> Bool {
  word is "and" | "but" | "so" | "as" | "because" | "since" | "due" | "if" | "when" | "while"
    or word is "although" | "though" | "however" | "please"
}

// No date is asked for in a clause that has one of these.
pub fn is_obstacle(word: Str) -> Bool {
  word is "no" | "not" | "never" | "nor" | "neither" | "cannot" | "cant" | "couldnt" | "wont"
    or word is "wouldnt" | "dont" | "doesnt" | "didnt" | "isnt" | "arent" | "shouldnt" | "havent"
    or word is "unable" | "unavailable" | "impossible" | "except" | "avoid" | "cancel" | "withdraw"
    or word is "excuse" | "excused" | "away" | "abroad" | "busy" | "booked" | "conflict"
    or word is "holiday" | "vacation" | "trip" | "flight" | "wedding" | "exam" | "exams"
    or word is "surgery" | "operation" | "hospital" | "appointment"
}

pub fn is_willing(word: Str) -> Bool {
  word is "can" | "could" | "may" | "would" | "id" | "able" | "happy" | "glad" | "willing"
    or word is "available" | "free" | "like" | "prefer" | "rather" | "want" | "let" | "possible"
    or word is "ask" | "request" | "requesting"
}

pub fn is_move(word: Str) -> Bool {
  word is "defer" | "deferral" | "deferment" | "deferring" | "postpone" | "postponement"
    or word is "reschedule" | "move" | "change" | "delay" | "push" | "put" | "switch"
}

// "Could it be moved to…" asks for a date, and "my course was moved to…" doesn't.
pub fn is_past_move(word: Str) -> Bool {
  word is "deferred" | "postponed" | "rescheduled" | "moved" | "changed" | "delayed" | "pushed"
}

// As in "5 April would suit me".
pub fn is_approval(word: Str) -> Bool {
  word is "work" | "works" | "suit" | "suits" | "fine" | "good" | "great" | "better" | "best"
    or word is "ideal" | "perfect" | "convenient" | "possible" | "ok" | "okay" | "preferred"
}

// A sentence of only these and a date asks for it, as in "Summons 18, week of 5 April, please".
pub fn is_form_word(word: Str) -> Bool {
  is_filler(word) or word is "summons" | "number" | "juror" | "please" | "thanks"
}
