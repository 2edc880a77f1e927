// A manager may do every job, so only the rules on the history can refuse these edits.
import ../share/containers { Exit, Kind }
import ./depot { norvik_reefer_20 }
import ./state { broken_by, event, fill, norvik, ready, record, restack, unchecked, unwanted }

const altered = "the history is never altered"
const unrecorded = "every lift and every mark adds one entry to the history"
const unsigned = "an entry says who made the change, and when"
const untrue = "an entry says what happened"
const incomplete = "an entry leaves nothing out"
const truckless = "a release names a truck, if one is waiting for that line and size"
const unpassed = "a container is ready only under the line and size that it was passed as"

type Job = arrive | move | release | load | mark | correct | correct_ready

// Does the job, and returns the entry that it should have.
fn Job.carry_out(self, edit db: State) -> Event {
  match self {
    :arrive => {
      restack(edit db, "A02", ["new"])
      event("new", :arrived("A02"))
    }
    :move => {
      restack(edit db, "A01", ["low"])
      restack(edit db, "A02", ["high"])
      event("high", :moved("A01", "A02"))
    }
    :release => {
      restack(edit db, "B01", [])
      Event { ..event("spare", :left("B01", :released)), kind: unwanted }
    }
    :load => {
      restack(edit db, "A03", [])
      db.trucks.remove("1")
      event("fit", :loaded("A03", "T1"))
    }
    :mark => {
      fill(edit db, "A01", [ready("low"), unchecked("high")])
      event("low", :marked(:ready, ""))
    }
    :correct => {
      fill(edit db, "A01", [
        unchecked("low"),
        Container { ..unchecked("high"), kind: norvik_reefer_20 },
      ])
      Event { ..event("high", :corrected(norvik)), kind: norvik_reefer_20 }
    }
    :correct_ready => {
      fill(edit db, "A03", [Container { ..unchecked("fit"), kind: norvik_reefer_20 }])
      Event { ..event("fit", :corrected_and_unchecked(norvik)), kind: norvik_reefer_20 }
    }
  }
}

// Returns the rule that's broken if `slip` alters the job's edits, or its entry.
fn Job.broken_with(self, slip: fn(edit State, edit Event)) -> Text? {
  broken_by(:manager, db => {
    var entry = @carry_out(edit db)
    slip(edit db, edit entry)
    record(edit db, entry)
  })
}

test "every lift and every mark adds one entry" {
  job = each(Job.all)
  expect job.broken_with((_, _) => {}) is none
  expect broken_by(:manager, db => { _ = job.carry_out(edit db) }) == unrecorded
  expect job.broken_with((db, entry) => record(edit db, entry, id: "3")) == unrecorded
}

test "a container can't be slipped into the yard with a new stack" {
  expect broken_by(:manager, db => restack(edit db, "A04", ["new"])) == unrecorded
}

test "the history is never altered" {
  expect broken_by(:manager, db => db.history.remove("1")) == altered
  expect broken_by(:manager, db => record(edit db, event("high", :arrived("A01")), id: "1"))
    == altered
}

test "an entry names the right person, time and container" {
  job = each(Job.all)
  expect job.broken_with((_, entry) => { entry.user_id = "bo" }) == unsigned
  expect job.broken_with((_, entry) => { entry.at = entry.at + 1s }) == unsigned
  expect job.broken_with((_, entry) => { entry.kind.size = :dry_40 }) == untrue
  expect job.broken_with((_, entry) => {
    entry.number = if job is :mark { "high" } else { "low" }
  }) == untrue
}

test "an entry names the right stacks, truck and mark" {
  misreports: List<(Job, events.Happening)> = [
    (:arrive, :arrived("A01")),
    (:move, :moved("A02", "A01")),
    (:move, :moved("A01", "A03")),
    (:release, :left("A01", :released)),
    (:release, :loaded("B01", "T1")),
    (:load, :loaded("A03", "T2")),
    (:mark, :marked(:damaged, "")),
    (:mark, :marked(:ready, "Swept out")),
    (:correct, :corrected(norvik_reefer_20)),
    (:correct, :corrected_and_unchecked(norvik)),
    (:correct_ready, :corrected(norvik)),
  ]

  (job, happening) = each(misreports)
  expect job.broken_with((_, entry) => { entry.happening = happening }) == untrue
}

test "there's no entry for something that didn't happen" {
  expect broken_by(:manager, db => record(edit db, event("high", :moved("A01", "A02")))) == untrue
  expect broken_by(:manager, db => record(edit db, event("high", :corrected(norvik)))) == untrue
}

test "nothing else happens under cover of an entry" {
  expect Job.move.broken_with((_, entry) => { entry.happening = :left("A01", :repair) })
    == incomplete
  expect Job.mark.broken_with((db, _) => restack(edit db, "A03", ["fit"])) == incomplete
  expect Job.release.broken_with((db, _) => db.trucks.remove("1")) == incomplete
  expect Job.mark.broken_with((db, _) => fill(edit db, "A01", ["low", "high"].map(ready))) == untrue
  expect Job.arrive.broken_with((db, _) => restack(edit db, "A02", ["extra", "new"])) == untrue
  var noted = Container { ..unchecked("fit"), kind: norvik_reefer_20 }
  noted.mark.note = "Swept"
  expect Job.correct_ready.broken_with((db, _) => fill(edit db, "A03", [noted])) == untrue
}

test "not even a manager's arrival, move or correction makes a container ready" {
  expect Job.arrive.broken_with((db, _) => fill(edit db, "A02", [ready("new")])) == untrue
  expect Job.move.broken_with((db, _) => fill(edit db, "A02", [ready("high")])) == untrue
  passed = Container { ..ready("high"), kind: norvik_reefer_20 }
  expect Job.correct.broken_with((db, _) => fill(edit db, "A01", [unchecked("low"), passed]))
    == untrue
}

test "a container doesn't stay ready under another line or size" {
  kind = each(norvik_reefer_20, Kind { ..norvik, line: "AZM" })
  expect unpassed == broken_by(:manager, db => {
    db.lines.put("AZM", "Azul Mar")
    fill(edit db, "A03", [Container { ..ready("fit"), kind }])
    record(edit db, Event { ..event("fit", :corrected(norvik)), kind })
  })
}

test "a container that isn't ready may leave, but isn't released" {
  exit = each(Exit.all)
  broken = broken_by(:manager, db => {
    restack(edit db, "A01", ["low"])
    record(edit db, event("high", :left("A01", exit)))
  })

  expect if exit is :released { broken == untrue } else { broken is none }
}

test "a container that a truck is waiting for may leave, but isn't released without one" {
  exit = each(Exit.all)
  broken = broken_by(:manager, db => {
    restack(edit db, "A03", [])
    record(edit db, event("fit", :left("A03", exit)))
  })

  expect if exit is :released { broken == truckless } else { broken is none }
}

test "a load is one ready container, for one truck that came for its kind" {
  expect Job.load.broken_with((db, _) => db.trucks.remove("twin")) == untrue
  expect untrue == broken_by(:manager, db => {
    restack(edit db, "A03", [])
    db.trucks.remove("long")
    record(edit db, event("fit", :loaded("A03", "T1")))
  })

  expect untrue == broken_by(:manager, db => {
    restack(edit db, "A01", ["low"])
    db.trucks.remove("1")
    record(edit db, event("high", :loaded("A01", "T1")))
  })
}
