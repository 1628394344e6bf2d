// What the strangers say. Each list has five exchanges, so that neighbors on the page differ.
import ./moves { Step }
import ./story { Scene }

// What one says, and what the other answers. "" is silence.
pub type Exchange = (Text, Text)

// By the length of the streak.
const bumps: List<List<Exchange>> = [
  [
    ("Sorry!", "After you."),
    ("Oh! Pardon me.", "My fault."),
    ("Whoops.", "Sorry!"),
    ("Excuse me.", "Oh, hello."),
    ("Oops. Sorry.", "Not at all."),
  ],
  [
    ("Sorry, after you.", "No, after you."),
    ("Ha! Shall we dance?", "Ha ha. Sorry."),
    ("Sorry again.", "Entirely my fault."),
    ("Do go ahead.", "No, please, you."),
    ("Me again. Sorry.", "Great minds!"),
  ],
  [
    ("I really do insist.", "I insist more. Sorry."),
    ("I'll go left.", "Whose left? Sorry!"),
    ("So terribly sorry.", "No, I'm sorrier."),
    ("On three, then?", "That was three. Sorry."),
    ("Was that your nose?", "It was. Do forgive it."),
  ],
  [
    ("I can't apologize enough.", "Let me help. Sorry."),
    ("I'm not usually like this.", "I'm so sorry. I am."),
    ("You've got some me on you.", "Sorry! I'll give it back."),
    ("Please. I beg you. Go.", "I am trying. Sorry!"),
    ("Sorry. I had a train at six.", "Sorry. I'm the driver."),
  ],
  [
    ("Sorry sorry sorry sorry", "SORRY sorry sorry"),
    ("I'm sorry I was ever molded.", "I'm sorry I left the tub."),
    ("Tell my family I'm sorry.", "Tell mine I said after you."),
    ("Forgive me. Forgive me!", "I'm sorry for everything!"),
    ("Sorry! Is there no other door?", "Sorry! There never was!"),
  ],
  [
    ("Sorry. Which one am I?", "Sorry. I thought I was you."),
    ("Thorry. By dose.", "Doh, after you."),
    ("We live here now. Sorry.", "I'm sorry about the curtains."),
    ("AFTER YOU. PLEASE.", "THERE IS NO AFTER."),
    ("sorry sorry sorry sorry sorry", "sorry sorry sorry sorry sorry"),
  ],
]

const escapes: List<Exchange> = [
  ("Free! Free at last!", "Don't look back!"),
  ("We did it!", "I'll never forget you!"),
  ("Daylight!", "Keep the nose!"),
  ("Goodbye forever!", "Surely, yes!"),
  ("I can walk!", "Do write!"),
]

const passes: List<Exchange> = [
  ("Good day!", ""),
  ("Lovely. Thanks.", ""),
  ("Cheerio!", "Mind how you go."),
  ("Morning!", "Morning."),
  ("Nicely done.", ""),
]

// The one who moves speaks first.
const sidesteps: List<Exchange> = [
  ("After you.", "I'll wait."),
  ("Plenty of room.", "I daren't."),
  ("This way?", "…"),
  ("Do come through.", "I'm fine here."),
  ("All yours.", "In a moment."),
]

const standoffs: List<Exchange> = [
  ("After you.", "After you."),
  ("…", "…"),
  ("Well.", "Quite."),
  ("Whenever you're ready.", "Likewise."),
  ("Nice hat.", "Thank you."),
]

// The one who is still there speaks first.
const gaps: List<Exchange> = [
  ("Hello?", ""),
  ("Was it something I said?", ""),
  ("Sorry… anyone?", ""),
  ("You left your hat.", ""),
  ("Mind the gap.", ""),
]

// Returns the first stranger's words and then the second's.
pub fn exchange(scene: Scene, position: Int, first: Step, second: Step) -> Exchange {
  if first == :gap and second == :gap { return ("", "") }
  choices = match scene.encounter {
    :bump => bumps[desperation(scene.streak)][..]
    :pass => if scene.escaped >= 3 { escapes[..] } else { passes[..] }
    :sidestep => sidesteps[..]
    :standoff => standoffs[..]
    :gap => gaps[..]
  }

  (opening, answer) = choices[position % choices.size]
  is_second_opening = first == :gap or (first == :still and scene.encounter == :sidestep)
  if is_second_opening { (answer, opening) } else { (opening, answer) }
}

table desperation(streak: Size) -> Int {
  0..=1 => 0
  2     => 1
  3     => 2
  4..=5 => 3
  6..=7 => 4
  else  => 5
}

claim every streak: Size, longer: Size {
  if streak <= longer { desperation(streak) <= desperation(longer) }
}
