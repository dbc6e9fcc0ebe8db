// Adding, correcting and removing a lot's lines, on the server.
import tasks
import server/scenarios { kill, start }
import ../share/tally { Totals }
import ./helpers {
  Ridge, accept, correction, enter, forester, joined, kept_line, line, lines_of, north_ridge,
  north_ridge_lines, play, three_lines, total_of,
}
import ./lots

with scenarios

test "lines stay as typed and in order, as they're added, corrected and removed" {
  play(() => {
    Ridge { ann, id, .. } = north_ridge()
    expect lines_of(ann, id) == north_ridge_lines()

    // These were all seen before any of the changes, which are to other lines.
    seen = ann.send(Server.lots.one(id)).lines
    ann.send(Server.lot_lines.add(id, line(20, 16, 10).typed()))
    ann.send(Server.lot_lines.remove(id, Seen.of(seen[1])))
    _ = ann.send(correction(id, seen[3], line(28.5, 16, 6)))
    ann.send(Server.lot_lines.remove(id, Seen.of(seen[0])))
    expect lines_of(ann, id)
      == [line(22, 15, 2), line(28.5, 16, 6), line(24, 17, 3), line(36, 16, 4), line(20, 16, 10)]
  })
}

test "a line that was corrected, even back again, isn't changed from an old screen" {
  play(() => {
    Ridge { ann, id, .. } = north_ridge()
    (seen, latest) = (kept_line(ann, id, 0), line(20, 16, each(10, 12)))
    for now in [line(20, 16, 11), latest] {
      _ = ann.send(correction(id, kept_line(ann, id, 0), now))
    }

    expect ann.send(correction(id, seen, line(40, 20))) fails e and e.code == "changed_elsewhere"
    expect ann.send(Server.lot_lines.remove(id, Seen.of(seen))) fails e
      and e.code == "changed_elsewhere"
    expect lines_of(ann, id) == [latest] + north_ridge_lines()[1..]
  })
}

test "removing a line again doesn't take another that's just like it" {
  play(() => {
    Ridge { ann, id, .. } = north_ridge()
    removing = Server.lot_lines.remove(id, Seen.of(kept_line(ann, id, 5)))
    ann.send(removing)
    ann.send(Server.lot_lines.add(id, line(36, 16, 4).typed()))
    expect ann.send(removing) fails e and e.message == "That line has been removed."
    expect lines_of(ann, id) == north_ridge_lines()
  })
}

// The page wouldn't send these, so the request is written out.
test "the server takes a line up to its limits, and a count that's left out is 1" {
  play(() => {
    ann = joined("ann")
    id = ann.send(Server.lots.add("Edges"))
    statuses = [
      `"width":6,"height":3`, `"width":152,"height":60,"count":999`, `"width":5.9,"height":16`,
      `"width":24,"height":60.1`, `"width":24,"height":16,"count":0`,
      `"width":24,"height":16,"count":1000`,
    ].map(fields => {
      ann.post("/_calls/lot_lines/add", "\{\"id\":\"{id}\",\"typed\":\{{fields}}}").status()
    })

    expect statuses == [200, 200, 400, 400, 400, 400]
    expect lines_of(ann, id) == [line(6, 3, 1), line(152, 60, 999)]
  })
}

test "when several devices change a lot at once, no line is lost or overwritten" {
  play(() => {
    Ridge { ann, id, .. } = north_ridge()
    seen = kept_line(ann, id, 0)
    replies = simulate(only: [], () => tasks.map_index(4, i => if i < 2 {
      ann.post_call(correction(id, seen, line(20, 16, i + 1)))
    } else {
      ann.post_call(Server.lot_lines.add(id, line(40, 20, i).typed()))
    }))

    winner = if replies[0].status() == 200 { 0 } else { 1 }
    expect replies.map(reply => reply.status() == 200) == [winner == 0, winner == 1, true, true]
    lines = lines_of(ann, id)
    expect lines[..6] == [line(20, 16, winner + 1)] + north_ridge_lines()[1..]
    expect lines[6..].sorted_by(it => it.count) == [line(40, 20, 2), line(40, 20, 3)]
  })
}

test "a paste adds all of its lines or none" {
  play(() => {
    Ridge { ann, id, .. } = north_ridge()
    for bad in [
      "24.25 18", "5.9 18", "24 60.1", "24", "24 18 0", "24 18 1000", "24 18 1.5", "24 18 2 2",
    ] {
      expect ann.send(Server.lot_lines.paste(id, "{three_lines}\n{bad}")) fails e
        and e.message.contains("line 4.")
    }

    expect ann.send(Server.lot_lines.paste(id, three_lines)) == 2
    expect lines_of(ann, id) == north_ridge_lines() + [line(24.5, 18, 2), line(30, 16)]
    expect total_of(ann, id).0 == 7.86
    expect Totals.of(ann.send(Server.lots.one(id)).rows).trees() == 28
  })
}

test "a paste is added once, even if the server crashes or its disk fails" {
  set_time_limit(5m)
  play(() => {
    ann = joined("ann")
    id = ann.send(Server.lots.add("North ridge"))
    (same_call, sending) =
      (ann.with_header("idempotency-key", "k1"), Server.lot_lines.paste(id, three_lines))
    _ = simulate(() => same_call.post_call(sending))
    expect same_call.send(sending) == 2
    kill()
    start([])
    expect lines_of(ann, id) == [line(24.5, 18, 2), line(30, 16)]
  })
}

test "a lot takes 2,000 of the largest lines, and no more" {
  play(() => {
    (ann, fern) = (joined("ann"), forester())
    accept(fern, enter(fern, 152, 60, 100))
    (id, largest) = (ann.send(Server.lots.add("Giants")), "152 60 999\n")
    expect ann.send(Server.lot_lines.paste(id, largest.repeat(2001))) fails e
      and e.message.contains("line 2001.")
    expect ann.send(Server.lot_lines.paste(id, largest.repeat(2000))) == 2000
    expect ann.send(Server.lot_lines.paste(id, largest)) fails e and e.message.contains("2,000")
    expect ann.send(Server.lot_lines.add(id, line(24, 16).typed())) fails e
      and e.message.contains("2,000")
    expect total_of(ann, id) == (199_800_000, [])
    expect Totals.of(ann.send(Server.lots.one(id)).rows).trees() == 1_998_000

    ann.send(Server.lot_lines.remove(id, Seen.of(kept_line(ann, id, 0))))
    ann.send(Server.lot_lines.add(id, line(24, 16).typed()))
  })
}
