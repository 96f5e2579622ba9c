// What each command does, and who is sent a reading's peaks.
import json
import runtime
import tasks
import server/scenarios
import ../gearboxes { two_stage_json }
import ../main { with_broker, with_train }
import ./clients { publish, receive, send, watch }
import ./summaries { hz_or_type }

// Copy this test for a new command's reply.
test "parts lists the shafts and the gears, with their exact orders" with scenarios {
  with_broker(() => {
    parts = [
      `{"name":"input","kind":"shaft","order":"1"}`,
      `{"name":"layshaft","kind":"shaft","order":"1/3"}`,
      `{"name":"output","kind":"shaft","order":"6/77"}`,
      `{"name":"pinion","kind":"gear","order":"23"}`,
      `{"name":"wheel","kind":"gear","order":"23"}`,
      `{"name":"lay-pinion","kind":"gear","order":"6"}`,
      `{"name":"bull-gear","kind":"gear","order":"6"}`,
    ]
    expect send("ann", "\r\nparts\r\n") == `{"type":"parts","parts":[` + parts.join(",") + "]}\n"
  })
}

test "the stand is told which peaks fit no part, and may carry on after a bad reading"
    with scenarios {
  with_broker(() => {
    expect send("stand", "peaks 1800 690 NaN\n")
      == `{"type":"error","code":"bad_arguments","message":"NaN isn't HZ or HZ:AMPLITUDE"}` + "\n"
    expect send("stand", "peaks 1800 690:0.8 500.5 30\n")
      == `{"type":"published","reading":1,"unexplained":[500.5]}` + "\n"
  })
}

test "a reading that there's no memory for is refused, and may be sent again" with scenarios {
  with_broker(() => {
    watch("ann", "wheel")
    publish("1800 690")
    runtime.simulate_memory_shortage(true)
    expect send("stand", "peaks 1800 1380\n").starts_with(`{"type":"error","code":"out_of_memory",`)
    runtime.simulate_memory_shortage(false)
    publish("1800 1380")
    expect hz_or_type(receive("ann")) == ["#1 690", "#2 1380"]
  })
}

test "a gearbox that runs in reverse has the same frequencies, and is shown in reverse"
    with scenarios {
  with_broker(() => {
    watch("ann", "wheel")
    expect send("stand", "peaks -1800 690 500\n").contains(`"unexplained":[500]`)
    expect receive("ann").starts_with(`{"type":"peak","reading":1,"rpm":-1800,"hz":690,`)
  })
}

test "a peak that fits two watched parts goes to both, marked as ambiguous" with scenarios {
  with_broker(() => {
    watch("ann", "input")
    watch("bob", "layshaft")
    watch("cat", "output")
    publish("1800 30.1:0.8")

    head = `{"type":"peak","reading":1,"rpm":1800,"hz":30.1,"amplitude":0.8,"ambiguous":true`
    input = `[{"part":"input","multiple":1,"predicted_hz":30}]`
    layshaft = `[{"part":"layshaft","multiple":3,"predicted_hz":30}]`
    expect receive("ann") == head + `,"matches":` + input + `,"rivals":` + layshaft + "}\n"
    expect receive("bob") == head + `,"matches":` + layshaft + `,"rivals":` + input + "}\n"
    expect receive("cat") == ""
  })
}

test "a peak with one cause isn't ambiguous" with scenarios {
  with_broker(() => {
    watch("ann", "layshaft")
    publish("1800 10 690")
    expect receive("ann")
      == `{"type":"peak","reading":1,"rpm":1800,"hz":10,"ambiguous":false,`
        + `"matches":[{"part":"layshaft","multiple":1,"predicted_hz":10}],"rivals":[]}`
        + "\n"
  })
}

test "a cause beyond the highest multiple isn't named" with scenarios {
  input = `{"part":"input","multiple":3,"predicted_hz":90}`
  layshaft = `{"part":"layshaft","multiple":9,"predicted_hz":90}`
  (highest, is_ambiguous, matches) = each((6, false, "{input}"), (9, true, "{input},{layshaft}"))
  file = two_stage_json.replace(`"highest_multiple": 6`, `"highest_multiple": ` + "{highest}")
  with_train(file, () => {
    watch("ann", "input layshaft")
    publish("1800 90")
    expect receive("ann")
      == `{"type":"peak","reading":1,"rpm":1800,"hz":90,"ambiguous":`
        + "{is_ambiguous}"
        + `,"matches":[`
        + matches
        + `],"rivals":[]}`
        + "\n"
  })
}

test "an engineer gets peaks from a watch until an unwatch" with scenarios {
  with_broker(() => {
    publish("1800 10 690")
    expect send("ann", "watch wheel layshaft wheel\n")
      == `{"type":"watching","parts":["wheel","layshaft"]}` + "\n"
    publish("1800 690 10")
    expect hz_or_type(send("ann", "unwatch wheel output\n")) == ["#2 690", "#2 10", "watching"]
    publish("1800 690 10")
    expect hz_or_type(send("ann", "unwatch layshaft\n")) == ["#3 10", "watching"]
    publish("1800 690 10")
    expect hz_or_type(send("ann", "watch wheel\n")) == ["watching"]
  })
}

test "parts are listed in the order that they came to be watched" with scenarios {
  with_broker(() => {
    expect send("ann", "watch wheel pinion output\nunwatch wheel\nwatch wheel\n").lines() == [
      `{"type":"watching","parts":["wheel","pinion","output"]}`,
      `{"type":"watching","parts":["pinion","output"]}`,
      `{"type":"watching","parts":["pinion","output","wheel"]}`,
    ]
  })
}

test "an engineer who joins a long run gets nothing from before their watch" with scenarios {
  with_broker(() => {
    watch("returning", "wheel")
    expect hz_or_type(send("returning", "unwatch wheel\n")) == ["watching"]
    watch("widening", "output")
    expect send("stand", "peaks 1800 690\n".repeat(300)).lines().size == 300

    engineers = ["new", "returning", "widening"]
    for engineer in engineers {
      expect hz_or_type(send(engineer, "watch wheel\n")) == ["watching"]
    }

    publish("1800 690")
    for engineer in engineers { expect hz_or_type(receive(engineer)) == ["#301 690"] }
  })
}

// Copy this test for a new way to refuse a command.
test "a command that names an unknown part changes nothing" with scenarios {
  with_broker(() => {
    watch("ann", "layshaft")
    expect send("ann", "watch wheel whel\n")
      == `{"type":"error","code":"unknown_part","message":"no part is named whel"}` + "\n"
    expect hz_or_type(send("ann", "unwatch layshaft Wheel\n")) == ["error"]
    publish("1800 690 10")
    expect hz_or_type(receive("ann")) == ["#1 10"]
  })
}

test "replies keep their order as a client starts and stops watching" with scenarios {
  with_broker(() => {
    lines = "parts\npeaks 1800 690\nwatch wheel\npeaks 1800 690\nunwatch wheel\n"
    expect hz_or_type(send("ann", lines.repeat(2))).join(" ")
      == "parts published watching published #2 690 watching "
        + "parts published watching published #4 690 watching"
  })
}

// Copy this test for a new command that changes what clients share. `simulate` varies their order.
test "readings that are published at once each get their own number" with scenarios {
  with_broker(() => {
    replies =
      simulate(only: [], () => tasks.map_index(3, i => send("stand-{i}", "peaks 1800 30\n")))
    expect replies.sorted()
      == [1, 2, 3].map(n => `{"type":"published","reading":` + "{n}" + `,"unexplained":[]}` + "\n")
  })
}

// Each stand sends the same three frequencies, and its speed decides which one is the wheel's.
test "stands that publish at once are each judged by their own speed, in one order for all"
    with scenarios {
  with_broker(() => {
    watch("ann", "wheel")
    watch("bob", "pinion")
    speeds = [1500, 1800, 2100]
    receipts = simulate(only: [], () => {
      tasks.map_index(3, i => send("stand-{i}", "peaks {speeds[i]} 575 690 805\n".repeat(2)))
    })

    var expected = List<Text>()
    for i, hz in [575, 690, 805] {
      for line in receipts[i].lines() {
        expected.push("#{json.parse(line).at("reading").int()} {hz}")
      }
    }

    expect expected.size == 6
    expect hz_or_type(receive("ann")) == expected.sorted()
    expect hz_or_type(receive("bob")) == expected.sorted()
  })
}

test "an engineer who joins and leaves during a burst gets an unbroken run of it" with scenarios {
  with_broker(() => {
    replies = simulate(only: [], () => tasks.map_index(2, i => match i {
      0 => send("stand", "peaks 1800 690\n".repeat(6))
      else => send("ann", "watch wheel\nparts\nparts\nunwatch wheel\n")
    }))

    heard = hz_or_type(replies[1] + receive("ann"))
    expect heard.first() == "watching" and heard.last() == "watching"
    published = [1, 2, 3, 4, 5, 6].map(n => "#{n} 690").join(",")
    expect published.contains(heard.filter(line => line.starts_with("#")).join(","))
  })
}
