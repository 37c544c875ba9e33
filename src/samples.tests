// Short ways to describe hearings and interpreters, for tests of the planner.
import random { Rng }
import ./facts { Direction, Hearing, Interpreter, Participant, Skill }
import ./party_index { PartyIndex }
import ./party_names { PartyName }
import ./policy { Policy }
import ./spans { Span }

pub fn hours(start: Int, end: Int) -> Span {
  Span { starts_at: Moment.epoch() + 1h * start, ends_at: Moment.epoch() + 1h * end }
}

// Reads "es>en" as one direction, and "es=en" as both.
pub fn directions(text: Str) -> List<Direction> {
  text.words().list().flat_map(word => {
    [from, to] = word.replace("=", ">").split('>').map(part => Text(part)) else panic("no pair")
    one_way = Direction { from, to }
    both: List<Direction> = [one_way, one_way.reversed()]
    if word.contains("=") { both } else { [one_way] }
  })
}

pub fn skills(text: Str) -> List<Skill> {
  directions(text).map(each => {
    Skill { from: each.from, to: each.to, credential: :certified, expires_at: none }
  })
}

// Someone who is certified, free all day and on video.
pub fn interpreter(id: Int, text: Str) -> Interpreter {
  Interpreter {
    id,
    has_video: true,
    skills: skills(text),
    availability: [hours(0, 24)],
    other_hearings: [],
    earlier_work: [],
  }
}

// Their ids count from 1.
pub fn interpreters(texts: [Str]) -> List<Interpreter> {
  List.filled_by(texts.size, at => interpreter(at + 1, texts[at]))
}

// A video hearing in English from 10 to 11, with a participant for each of these languages.
pub fn short_hearing(languages: Str) -> Hearing {
  Hearing {
    time: hours(10, 11),
    now: Moment.epoch(),
    has_video: true,
    court_language: "en",
    policy: Policy {
      credentials: [:certified, :registered],
      partners_after_minutes: 60,
      team_size: 2,
    },
    parties: PartyIndex([PartyName("Acme")]),
    participants: languages.words().map(language => {
      Participant {
        name: "{language} speaker",
        speaks: [language],
        understands: [language],
        has_video: true,
      }
    }),
    signed_languages: Set.of<Text>(["ase", "gsm"]),
  }
}

// The same until 13, which calls for teams of two.
pub fn long_hearing(languages: Str) -> Hearing {
  Hearing { ..short_hearing(languages), time: hours(10, 13) }
}

pub fn pick<T: Copy>(edit rng: Rng, choices: [T]) -> T { choices[rng.below(choices.size)] }
