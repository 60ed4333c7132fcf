// Long lists of drafts for the model, which generated inputs are too short to give.
import random
import ./model { Dates, Draft, EarlyDate, Endings, Place, Statement, Week, Writer, marks }

fn pick<T: Copy>(edit rng: random.Rng, choices: [T]) -> T { choices[rng.below(choices.size)] }

// Generated files are short, and their locks are tight. These have about 80 rules for each author,
// with one wide lock and few prices, so that many adjustments have a turn.
pub fn long_files(seed: u64) -> List<Draft> {
  var rng = random.new(seed)
  var drafts: List<Draft> = [
    Draft { writer: :office, wants_default: true, statement: :price(8) },
    Draft { writer: :office, statement: :lock(:within(2, 11)) },
  ]
  for _ in 0..400 {
    statement: Statement = match rng.below(20) {
      0 => :price(pick(edit rng, [1, 6, 12]))
      1 => :offer(rng.chance(0.5))
      2..=5 => :scale(rng.between(-2, 2))
      else => :add(rng.between(-4, 4))
    }

    drafts.push(Draft {
      writer: pick(edit rng, Writer.all),
      place: pick(edit rng, Place.all),
      hours: :between(rng.below(marks.size), rng.below(marks.size)),
      wants_default: statement is :price(_) or rng.chance(0.5),
      statement,
    })
  }

  drafts
}

// A quarter of a long file's drafts, with days and dates that often overlap, and often tie.
pub fn dated_files(seed: u64) -> List<Draft> {
  var rng = random.new(seed)
  long_files(seed)[..100].map(draft => Draft {
    ..draft,
    dates: Dates {
      week: if rng.chance(0.5) { :unsaid } else { pick(edit rng, Week.all) },
      from: pick<EarlyDate?>(edit rng, [none, none, 2, 5, 6]),
      wanted_until: pick<EarlyDate?>(edit rng, [none, none, 5, 8, 9]),
    },
  })
}

// Dated files with a `round` for every fifth draft's selector, and a lock that's tighter at lunch.
pub fn rounded_files(seed: u64) -> List<Draft> {
  var rng = random.new(seed), drafts = dated_files(seed)
  for at in 0..100 by 5 {
    drafts.push(Draft { ..drafts[at], statement: :round(pick(edit rng, Endings.all)) })
  }

  drafts + [
    Draft { writer: :office, wants_default: true, statement: :price(8) },
    Draft { writer: :office, wants_default: true, statement: :round(:nines) },
    Draft { writer: :office, hours: :lunch, statement: :lock(:within(7, 9)) },
  ]
}
