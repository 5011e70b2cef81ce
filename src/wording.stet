// The English words that show whether a juror is asking for a date or only mentioning it.

// What a word says about a date that comes next.
pub type Lead =
  | asks     // "I'd prefer 5 April"
  | may_ask  // "I could serve 5 April", but not "I was told to serve 5 April"
  | toward   // "defer me to 5 April", but not "I fly to 5 April's meeting"
  | unrelated

pub table lead_of(word: Str) -> Lead {
  "prefer" or "preferred" or "preference" or "request" or "requested" or "requesting" => :asks
  "like" or "want" or "choose" or "suggest" or "propose" or "proposed" or "new" => :asks
  "available" or "free"     => :asks
  "serve" or "attend" or "come" or "report" or "do" or "make" or "manage" => :may_ask
  "to" or "until" or "till" => :toward
  else                      => :unrelated
}

// These may come between a date and the word that leads to it.
pub fn is_filler(word: Str) -> Bool {
  is_weekday(word)
    or word is "the" | "a" | "of" | "on" | "in" | "during" | "from" | "week" | "date" | "w" | "c"
    or word is "start" | "starts" | "starting" | "beginning" | "commencing" | "instead"
    or word is "is" | "be" | "would" | "will" | "does" | "much" | "maybe" | "perhaps"
}

// A date that's asked for just after one of these is the first day when the juror is free.
pub fn marks_earliest(word: Str) -> Bool {
  word is "from" | "until" | "till" | "starting" | "beginning" | "commencing"
}

pub fn is_weekday(word: Str) -> Bool {
  word is "monday" | "tuesday" | "wednesday" | "thursday" | "friday" | "saturday" | "sunday"
    or word is "mon" | "tue" | "wed" | "thu" | "fri" | "sat" | "sun"
}

pub fn begins_clause(word: Str) -> Bool {
  word is "and" | "but" | "so" | "as" | "because" | "since" | "due" | "if" | "when" | "while"
    or word is "although" | "though" | "however" | "please"
}

pub fn is_about_certainty(word: Str) -> Bool {
  word is "sure" | "unsure" | "certain" | "uncertain" | "doubt" | "doubtful" | "clear" | "unclear"
    or word is "know" | "knows" | "idea" | "say" | "tell"
}

// No date is asked for in a clause that has one of these.
pub fn is_obstacle(word: Str) -> Bool {
  word is "no" | "not" | "never" | "nor" | "neither" | "cannot" | "cant" | "couldnt" | "wont"
    or word is "wouldnt" | "dont" | "doesnt" | "didnt" | "isnt" | "arent" | "shouldnt" | "havent"
    or word is "unable" | "unavailable" | "impossible" | "except" | "avoid" | "cancel" | "withdraw"
    or word is "excuse" | "excused" | "away" | "abroad" | "busy" | "booked" | "conflict"
    or word is "holiday" | "vacation" | "trip" | "flight" | "wedding" | "exam" | "exams"
    or word is "surgery" | "operation" | "hospital" | "appointment"
}

pub fn is_willing(word: Str) -> Bool {
  word is "can" | "could" | "may" | "would" | "id" | "able" | "happy" | "glad" | "willing"
    or word is "available" | "free" | "like" | "prefer" | "rather" | "want" | "let" | "possible"
    or word is "ask" | "request" | "requesting"
}

pub fn is_move(word: Str) -> Bool {
  word is "defer" | "deferral" | "deferment" | "deferring" | "postpone" | "postponement"
    or word is "reschedule" | "move" | "change" | "delay" | "push" | "put" | "switch"
}

// "Could it be moved to…" asks for a date, and "my course was moved to…" doesn't.
pub fn is_past_move(word: Str) -> Bool {
  word is "deferred" | "postponed" | "rescheduled" | "moved" | "changed" | "delayed" | "pushed"
}

// As in "5 April would suit me".
pub fn is_approval(word: Str) -> Bool {
  word is "work" | "works" | "suit" | "suits" | "fine" | "good" | "great" | "better" | "best"
    or word is "ideal" | "perfect" | "convenient" | "possible" | "ok" | "okay" | "preferred"
}

// The only words that may follow a date that nothing before it asks for.
pub fn is_part_of_approval(word: Str) -> Bool {
  is_approval(word)
    or word is "is" | "be" | "would" | "will" | "does" | "for" | "me" | "us" | "instead"
    or word is "much" | "very" | "really" | "just" | "well" | "perfectly" | "too" | "the"
    or word is "maybe" | "perhaps" | "then" | "with" | "by" | "you" | "my" | "schedule" | "court"
    or word is "a" | "week" | "date" | "time"
}

// What follows one of these is a signature.
pub fn is_sign_off(word: Str) -> Bool {
  word is "thanks" | "thank" | "many" | "kind" | "regards" | "cheers" | "yours" | "sincerely"
}

// A sentence of only these and a date asks for it, as in "Summons 18, week of 5 April, please".
pub fn is_form_word(word: Str) -> Bool {
  is_filler(word) or word is "summons" | "number" | "juror" | "please" | "thanks"
}

// The only words that may come before a granted date in its clause. Add none that could give a
// reason, a place or a doubt there, as "work", "moving" and "might" can.
pub fn is_asking(word: Str) -> Bool {
  is_courtesy(word) or is_way_to_ask(word) or is_what_moves(word)
}

fn is_courtesy(word: Str) -> Bool {
  word is "hi" | "hello" | "hey" | "dear" | "sir" | "sirs" | "madam" | "clerk" | "whom" | "concern"
    or word is "good" | "morning" | "afternoon" | "evening" | "re" | "regarding" | "fw" | "fwd"
    or word is "please" | "pls" | "kindly" | "respectfully" | "thank" | "thanks" | "yes"
    or word is "sorry" | "apologies" | "afraid" | "unfortunately" | "grateful" | "appreciate"
}

fn is_way_to_ask(word: Str) -> Bool {
  is_filler(word)
    or lead_of(word) is not :unrelated
    or is_willing(word)
    or is_move(word)
    or is_past_move(word)
    or (is_approval(word) and word is not "work" | "works")
    or word is "i" | "im" | "we" | "you" | "am" | "are" | "was" | "being" | "have" | "get"
    or word is "need" | "must" | "should" | "wish" | "hope" | "hoping" | "love" | "mind" | "give"
    or word is "asking" | "writing" | "write" | "emailing" | "wonder" | "wondered" | "wondering"
    or word is "apply" | "applying" | "application" | "seek" | "seeking" | "consider" | "allow"
    or word is "allowed" | "grant" | "granted" | "arrange" | "postponing" | "rescheduling"
    or word is "how" | "what" | "about" | "whether" | "there" | "any" | "chance" | "way"
    or word is "for" | "that" | "an" | "or" | "also" | "just" | "only" | "really" | "very"
    or word is "possibly" | "therefore" | "hereby" | "formally" | "ideally" | "alternatively"
    or word is "alternative" | "first" | "next" | "earliest"
}

fn is_what_moves(word: Str) -> Bool {
  word is "me" | "it" | "my" | "this" | "jury" | "juror" | "service" | "summons" | "number"
    or word is "attendance" | "dates" | "original" | "current" | "scheduled" | "summoned"
}

// The second word is part of asking only right after the first: "jury duty", but not "on duty".
pub table is_asking_pair(first: Str, second: Str) -> Bool {
  "jury" or "my" | "duty"             => true
  "jury"         | "office" or "team" => true
  "dear" or "my" | "court"            => true
  "you"          | "think"            => true
  "it" or "you"  | "might"            => true
  _              | _                  => false
}

// The same for a verb that may be a few words back: "put it off until", but not "I'm off until".
pub table is_move_pair(verb: Str, word: Str) -> Bool {
  "put"              | "off"                                => true
  "push" or "pushed" | "out"                                => true
  "put" or "push" or "pushed" or "move" or "moved" | "back" => true
  _                  | _                                    => false
}

pub fn opens_request(word: Str) -> Bool {
  is_move(word)
    or word is "i" | "id" | "im" | "my" | "kindly"
    or word is "can" | "could" | "may" | "would" | "is" | "how" | "what"
}

// As in "any week but 5 April".
pub fn is_period(word: Str) -> Bool {
  is_weekday(word) or word is "week" | "weeks" | "day" | "days" | "date" | "dates" | "time"
}
