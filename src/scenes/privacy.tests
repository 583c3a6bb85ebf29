// A member's tries at learning what another team holds.
import sim
import server/scenarios { anonymous }
import server/two_worlds
import /src/main { with_server }
import ./helpers {
  download, is_refusal, is_send_it, join_team, log_in, noise, offer, set_quota, try_offer,
  try_upload, upload,
}

// This runs in two worlds, and Ann's file equals Bo's in only one. It fails if Bo or a guest is
// sent anything different, here or when they then try every route.
test "a member can't tell whether another team holds the same content" with scenarios {
  set_time_limit(5m)
  two_worlds.run(with_server, worlds => {
    root = log_in("root")
    (ann, bo) = (join_team(root, "ann", "red"), join_team(root, "bo", "blue"))
    set_quota(root, "blue", 150_000)
    guess = noise(1, 60_000)
    _ = worlds.secretly_either(
      owner: ann,
      outsiders: [bo, anonymous()],
      () => try_upload(ann, "red", guess),
      () => try_upload(ann, "red", noise(2, 60_000)),
    )

    ids = [upload(bo, "blue", guess), upload(bo, "blue", guess)]
    expect try_upload(bo, "blue", guess).status() == 403
    expect download(bo, "blue", ids[0]) == guess
    expect bo.delete("/teams/blue/files/{ids[0]}").status() == 204
  })
}

// A slow upload saves a batch each minute. The quota runs out partway through Bo's second.
test "nor can a member tell from a file of several batches that's partly held" with scenarios {
  set_time_limit(5m)
  two_worlds.run(with_server, worlds => {
    root = log_in("root")
    (ann, bo) = (join_team(root, "ann", "red"), join_team(root, "bo", "blue"))
    set_quota(root, "blue", 400_000)
    guess = noise(1, 280_000)
    _ = worlds.secretly_either(
      owner: ann,
      outsiders: [bo],
      () => try_upload(ann, "red", guess[100_000..]),
      () => try_upload(ann, "red", noise(2, 180_000)),
    )

    slow = bo.with_slow_body(3m).with_timeout(1h)
    id = upload(slow, "blue", guess)
    expect is_refusal(try_upload(slow, "blue", guess), 403, "over_quota")
    expect download(bo, "blue", id) == guess
    expect bo.delete("/teams/blue/files/{id}").status() == 204
  })
}

test "an offer doesn't tell whether another team holds its content" with scenarios {
  set_time_limit(5m)
  two_worlds.run(with_server, worlds => {
    root = log_in("root")
    (ann, bo) = (join_team(root, "ann", "red"), join_team(root, "bo", "blue"))
    set_quota(root, "blue", 25_000)
    (guess, too_large) = (noise(1, 10_000), noise(2, 30_000))
    _ = worlds.secretly_either(
      owner: ann,
      outsiders: [bo],
      () => [guess, too_large].map(bytes => try_upload(ann, "red", bytes))[0],
      () => [noise(3, 10_000), noise(4, 30_000)].map(bytes => try_upload(ann, "red", bytes))[0],
    )

    for bytes in [guess, too_large] {
      expect is_send_it(try_offer(bo, "blue", bytes, name: "guess"))
    }

    _ = upload(bo, "blue", guess)
    expect download(bo, "blue", offer(bo, "blue", guess, name: "guess")) == guess
    expect is_refusal(try_offer(bo, "blue", guess, name: "guess"), 403, "over_quota")
  })
}

// Computing takes no simulated time, so this only shows the delay. README.md has real timings.
test "an upload is held up for its size, even if another team holds its content" with scenarios {
  with_server(() => {
    root = log_in("root")
    (ann, bo) = (join_team(root, "ann", "red"), join_team(root, "bo", "blue"))
    _ = upload(ann, "red", noise(1, 1 << 20))
    sim.set_max_delay(0s)  // Otherwise the simulator adds a random delay to each wait.
    times = [1, 2].map(seed => {
      started = Clock.monotonic()
      _ = upload(bo, "blue", noise(seed, 1 << 20))
      Clock.monotonic() - started
    })

    expect times.all(time => time >= 35ms)
  })
}
