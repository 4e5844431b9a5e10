import calls { Edit, Seen }
import server/access_test { Customer }
import server/scenarios { TestClient, anonymous }
import server/two_worlds
import ../share/fitting { Fitting }
import ../share/opening { Opening }
import ../share/pipe { Pipe }
import ../share/testing/samples { cold_feed, shelf, square, usual_area, window }
import ./corners { Proposal }
import ./crew
import ./fittings
import ./grids
import ./history
import ./openings
import ./pipes
import ./testing/job {
  Job, add_fitting, add_opening, add_pipe, add_wall, new_job, setting, starting, using_rows,
}
import ./testing/people { address_of, hired, joined, seen_place }
import ./testing/scene { play }
import ./walls { Measurements }
import ./bathrooms

// This finds each export by itself, and fails if one lets a user see or change what's another's.
test "each route keeps bathrooms apart" with scenarios {
  set_time_limit(5m)
  access_test.run(play, set_up_users, [
    :shared("/_calls/account/join"),
    :shared("/_calls/reset/*"),
  ])
}

// This plays a scene twice, changing only a secret, and fails if any route then sends an outsider
// something different.
test "only the homeowner can tell which address has been invited" with scenarios {
  set_time_limit(5m)
  two_worlds.run(play, worlds => {
    hana = joined("Hana")
    bathroom = hana.send(Server.bathrooms.add("Upstairs"))
    (pat, wall) = (hired(hana, bathroom, "Pat", :plumber), add_wall(hana, bathroom))
    _ = worlds.secretly_either(
      owner: hana,
      outsiders: [pat, anonymous()],
      () => hana.post_call(Server.crew.invite(bathroom, :tiler, address_of("Tom"))),
      () => hana.post_call(Server.crew.invite(bathroom, :tiler, address_of("Tim"))),
    )

    // Only what the homeowner is shown has the address, so a match with that would give it away.
    var guess = pat.send(Server.bathrooms.get(bathroom))
    guess.crew[1].holder = :invited("tom@example.com")
    _ = pat.post_call(Server.bathrooms.remove(Seen.of(guess)))
    send_guesses(pat, wall)
  })
}

test "a stranger can't tell what's planned for a wall, or what's been said about it"
    with scenarios {
  set_time_limit(5m)
  two_worlds.run(play, worlds => {
    (job, stranger) = (new_job(), joined("Mal"))
    _ = worlds.secretly(owner: job.pat, outsiders: [stranger, anonymous()], () => {
      _ = add_pipe(job)
      job.pat.post_call(Server.history.add_note(job.wall, "The key is under the mat."))
    })

    send_guesses(stranger, job.wall)
  })
}

// Accepting the invitation is meant to show them.
test "a plumber who has been removed, or only invited, can't tell what's planned" with scenarios {
  set_time_limit(5m)
  two_worlds.run(
    play,
    worlds => {
      (job, invited) = (new_job(), joined("Di"))
      job.hana.send(Server.crew.dismiss(job.bathroom, seen_place(job.hana, job.bathroom, :plumber)))
      job.hana.send(Server.crew.invite(job.bathroom, :plumber, address_of("Di")))
      _ = worlds.secretly(owner: job.tom, outsiders: [job.pat, invited], () => {
        _ = (add_fitting(job), add_opening(job, Opening { ..window, x: 0 }))
        _ = job.tom.send(setting(job, square))
        job.tom.post_call(starting(job))
      })

      for outsider in [job.pat, invited] { send_guesses(outsider, job.wall) }
    },
    except: ["POST /_calls/crew/accept"],
  )
}

// The test can't make these calls up, and a refusal might say what's on the wall.
fn send_guesses(outsider: TestClient, wall: Str) {
  proposal = Proposal { wall_id: wall, name: "Basin wall", grid: square, changes: [], started: [] }
  _ = (
    outsider.post_call(Server.corners.use_rows(Seen.of(proposal))),
    outsider.post_call(Server.grids.set(wall, Edit.of(some(square), some(square)))),
    outsider.post_call(Server.pipes.add(wall, cold_feed)),
    outsider.post_call(Server.pipes.change(wall, "any", Edit.of(cold_feed, cold_feed))),
    outsider.post_call(Server.pipes.remove(wall, "any", Seen.of(cold_feed))),
    outsider.post_call(Server.fittings.change(wall, "any", Edit.of(shelf, shelf))),
    outsider.post_call(Server.openings.add(wall, window)),
    outsider.post_call(Server.openings.change(wall, "any", Edit.of(window, window))),
    outsider.post_call(Server.openings.remove(wall, "any", Seen.of(window))),
  )
}

// This is called for each of two homeowners, on one server.
fn set_up_users(name: Str) -> Customer {
  (owner, signed_out) = (joined(name), joined("old-{name}"))
  expect signed_out.post("/_calls/sign_out", "").status() == 204
  bathroom = owner.send(Server.bathrooms.add("{name}'s bathroom"))
  plumber = hired(owner, bathroom, "plumber-{name}", :plumber)
  tiler = hired(owner, bathroom, "tiler-{name}", :tiler)

  // A second bathroom has an invitation that's still open, and someone to remove.
  attic = owner.send(Server.bathrooms.add("{name}'s attic"))
  owner.send(Server.crew.invite(attic, :plumber, address_of("plumber-{name}")))
  leaver = hired(owner, attic, "left-{name}", :tiler)
  dismissal = owner.new_call(Server.crew.dismiss(attic, seen_place(owner, attic, :tiler)))
  _ = add_wall(owner, attic, "{name}'s gable")

  wall = add_wall(owner, bathroom, "{name}'s wall")
  plan_wall(Job { bathroom, wall, hana: owner, pat: plumber, tom: tiler }, name)
  Customer {
    people: [owner, plumber, tiler],
    refused: [(signed_out, "/_calls/account/my_name")],
    leavers: [(leaver, dismissal)],
  }
}

// Sends the calls whose arguments the test can't make up by itself.
fn plan_wall(job: Job, name: Str) {
  measured = Measurements { name: "{name}'s wall", area: usual_area }
  _ = job.hana.send(Server.walls.measure(job.wall, Edit.of(measured, measured)))
  _ = job.tom.send(setting(job, square))
  job.tom.send(Server.grids.take_suggestion(Seen.of(job.saved()), :sideways))

  pipe = Pipe { ..cold_feed, label: "{name}'s tap" }
  _ = job.pat.send(Server.pipes.change(job.wall, add_pipe(job, pipe), Edit.of(pipe, pipe)))
  job.pat.send(Server.pipes.remove(job.wall, add_pipe(job, pipe), Seen.of(pipe)))

  fitting = Fitting { ..shelf, label: "{name}'s shelf" }
  unchanged = Edit.of(fitting, fitting)
  _ = job.hana.send(Server.fittings.change(job.wall, add_fitting(job, fitting), unchanged))
  job.hana.send(Server.fittings.remove(job.wall, add_fitting(job, fitting), Seen.of(fitting)))

  opening = Opening { ..window, label: "{name}'s window", x: 0 }
  id = add_opening(job, opening)
  _ = job.hana.send(Server.openings.change(job.wall, id, Edit.of(opening, opening)))
  job.hana.send(Server.openings.remove(job.wall, id, Seen.of(opening)))
  _ = add_opening(job, opening)

  _ = add_wall(job.hana, job.bathroom, "{name}'s spare wall")
  _ = job.tom.send(using_rows(job))
  job.hana.send(Server.walls.remove(Seen.of(job.hana.send(Server.walls.list(job.bathroom))[1])))

  started = add_wall(job.hana, job.bathroom, "{name}'s started wall")
  _ = job.tom.send(Server.grids.set(started, Edit.of(none, some(square))))
  job.tom.send(Server.grids.mark_started(Seen.of(job.tom.send(Server.walls.list(job.bathroom))[1])))
}
