import exec { FakeExec, FakeStreams, Script, Scripts }
import sim
import system { FakeDisk }
import ./samples { at }

with Fs, Disk, FileInfo, FileControl = FakeDisk.new(),
  Exec, Scripts = FakeExec.new(),
  Net = FakeStreams.new(),
  Checks = Lineup.new()

// Makes a bundle's folder for each of these times at which a quiet period began.
fn make_requests(seconds: [Int]) -> List<Request> {
  var requests = List<Request>()
  for number, since in seconds {
    io.make_folders("scans/{number}")
    stat = io.stat("scans/{number}") else panic("it was just made")
    requests.push(Request { id: FileId.of(stat), name: "{number}", quiet_since: at(1s * since) })
  }

  requests
}

// Each check takes ten seconds.
fn while_serving(scene: fn() fails io.Error) {
  sim.set_max_delay(0ms)
  Exec.register("check", Script { steps: [:sleep(10s)] })
  check = Check { command: exec.any_program("check"), limit: 1m }
  tasks.cancel_when(scene, () => serve("scans", check))
}

// Returns the numbers of the bundles that get a verdict within that time.
fn judged_after(time: Duration, requests: [Request]) -> List<Int> {
  _ = tasks.sleep(time)
  ids = requests.map(request => request.id)
  Checks.take_verdicts().map(((id, _)) => Int(ids.find(id) else panic("it was asked for"))).sorted()
}

test "four run at once, and those that have waited longest go next" {
  requests = make_requests([9, 8, 7, 6, 5, 4, 3, 2, 1, 0])
  while_serving(() => {
    Checks.update(copy requests[..6])
    expect judged_after(5s, requests).is_empty() and Exec.calls.size == 4
    Checks.update(requests)
    expect judged_after(6s, requests) == [2, 3, 4, 5]
    expect judged_after(10s, requests) == [0, 1, 8, 9]
    expect judged_after(10s, requests) == [6, 7]
    Checks.update(requests)
    expect judged_after(1h, requests).is_empty() and Exec.calls.size == 10
  })
}

test "with leave needed, no check starts without it, or out of its turn"
    with Checks = Lineup(needs_leave: true) {
  requests = make_requests([0, 1, 2, 3, 4, 5])
  ids = requests.map(request => request.id)
  while_serving(() => {
    Checks.update(requests)
    Checks.give_leave([ids[0], ids[2]])
    expect judged_after(1m, requests) == [0] and Checks.first_in_line(3) == ids[1..4]
    Checks.give_leave(ids)
    expect judged_after(11s, requests) == [1, 2, 3, 4] and Checks.first_in_line(3) == ids[5..]
  })
}

test "a check whose quiet period has ended is killed, and its place goes to the next" {
  requests = make_requests([0, 1, 2, 3, 4, 5])
  again = Request { ..requests[0], quiet_since: at(1s) }
  while_serving(() => {
    Checks.update(requests)
    _ = tasks.sleep(5s)
    Checks.update([again] + requests[1..])
    expect judged_after(6s, requests) == [1, 2, 3] and Exec.signals == [:kill]
    expect judged_after(5s, requests) == [4] and judged_after(5s, requests) == [0, 5]
  })
}

test "a renamed bundle is found, though another has its name, and keeps its place" {
  requests = make_requests([0, 1, 2, 3, 4, 5, 6, 7, 8])
  is_told = each(true, false)
  while_serving(() => {
    Checks.update(requests)
    _ = tasks.sleep(5s)
    for number in [0, 4] {
      io.rename("scans/{number}", "scans/new-{number}")
      io.save("scans/{number}", "")
    }

    var renamed = copy requests
    for number in [0, 4] { renamed[number].name = "new-{number}" }
    if is_told { Checks.update(renamed) }
    expect judged_after(6s, requests) == [0, 1, 2, 3]
    expect judged_after(10s, requests) == [4, 5, 6, 7] and Exec.calls.size == 9
  })
}

test "a bundle that can't be found gets no verdict until it's back" {
  requests = make_requests([0, 1])
  io.rename("scans/0", "away")
  io.make_folders("scans/0")
  while_serving(() => {
    Checks.update(requests)
    expect judged_after(1m, requests) == [1]
    io.rename("away", "scans/back")
    Checks.update(requests)
    expect judged_after(11s, requests) == [0]
  })
}

test "a check has failed if its bundle's folder can't be opened" {
  requests = make_requests([0])
  Fs.denied = ["scans/0"]
  while_serving(() => {
    Checks.update(requests)
    _ = tasks.sleep(1s)
    expect Checks.take_verdicts() is [(_, Verdict { failure: some(:not_started(_)), .. })]
  })
}
