// What holds between the broker and a crew that catches up.
part of link

type Runs = Map<Id, Run>
type Archives = Map<Run, Archive>

// The crew has drawn no id that an earlier run of the subscriber used.
pub spec fn has_own_ids(tables: Tables, foreign: Set<Id>) -> Bool {
  every id, _ in tables { not foreign.has(id) }
}

// The line is the one that has this number in its topic.
spec fn is_in(archive: Archive, number: Int, line: [u8]) -> Bool {
  every topic: Topic {
    if topic.bytes == topic_of(line) { archive.history(topic).get(number) == line }
  }
}

spec fn was_published(id: Id, number: Int, line: [u8], runs: Runs, archives: Archives) -> Bool {
  runs.get(id) is some(run) and archives.get(run) is some(archive) and is_in(archive, number, line)
}

// A numbered copy or a standing belongs to the session that the crew's address has now.
spec fn is_from(notice: Notice, current: Subscription?, archive: Archive) -> Bool {
  match notice {
    :numbered_plain(id, number, line) => current?.session.id == id and is_in(archive, number, line)
    :numbered_coded(id, number, spelled) => current is some(it)
      and it.session.id == id
      and meaning(it.session.confirmed.phrases, spelled) is some(line)
      and is_in(archive, number, line)
    :standing(id, standing) => current?.session.id == id and standing.run == archive.run
    else => true
  }
}

// A numbered copy reads as the bulletin with its number, and a standing names its session's run.
spec fn is_true(
  notice: Notice,
  tables: Tables,
  runs: Runs,
  archives: Archives,
  foreign: Set<Id>,
) -> Bool {
  match notice {
    :numbered_plain(id, number, line) =>
      foreign.has(id) or was_published(id, number, line, runs, archives)
    :numbered_coded(id, number, spelled) => foreign.has(id)
      or (tables.get(id) is some(held)
        and meaning(held, spelled) is some(line)
        and was_published(id, number, line, runs, archives))
    :standing(id, standing) => foreign.has(id) or runs.get(id) == standing.run
    else => true
  }
}

// Everything in the inbox is in its right place.
spec fn is_faithful(inbox: Inbox, runs: Runs, archives: Archives) -> Bool {
  (if inbox.session is some(id) {
    inbox.series.last() is some(latest) and runs.get(id) == latest.run
  })
    and (every arrival in inbox.early {
      was_published(arrival.session, arrival.number, arrival.line, runs, archives)
    })
    and every series in inbox.series {
      every track in series.tracks {
        every number, line in track.waiting {
          archives.get(series.run) is some(archive)
            and archive.history(track.topic).get(number) == line
        }
      }
    }
}

proof fn stays_faithful(
  was: Inbox,
  inbox: Inbox,
  arrivals: [Arrival],
  runs: Runs,
  archives: Archives,
) {
  require is_faithful(was, runs, archives)
  require inbox.keeps_places(was) and inbox.has_only_added(arrivals, was)
  require every it in arrivals {
    was_published(it.session, it.number, it.line, runs, archives)
  }

  require every it in inbox.early { was.early.has(it) or arrivals.has(it) }
  require if inbox.session is some(id) {
    inbox.series.last() is some(latest) and runs.get(id) == latest.run
  }

  claim is_faithful(inbox, runs, archives)
}

// `heard` is the run that the crew's present session is from, if one has started.
spec fn moves_forward(inbox: Inbox, met: Set<Run>, heard: Run?, current: Run) -> Bool {
  latest = inbox.series.last()?.run
  (if latest is some(run) { met.has(run) })
    and (if heard is some(run) and met.has(run) { latest == run })
    and if met.has(current) { latest == current and (heard is none or heard == current) }
}

// The inbox has begun one more run at most, and not one that it had met.
spec fn begins_no_run_again(was: Inbox?, now: Inbox?, met: Set<Run>) -> Bool {
  (some(before), some(after)) = (was, now) else return true
  after.series.size == before.series.size
    or (after.series.size == before.series.size + 1
      and not met.has(after.series[before.series.size].run))
}
