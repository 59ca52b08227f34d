// These tests run the real main on a simulated machine, where things go wrong.
import server/scenarios {
  CommandResult, HostProcess, becomes_true, main_host, power_loss, read_file, read_file_bytes,
  remove_file, run_command, set_disk_fault, start_command, write_file,
}
import tasks
import ./end_to_end/tool { complaint, expect_refusal, numbered_lines, on_cart, visit, with_tool }
import ./helpers { first_night }

const coffee = "/paste the good coffee\n/paste coffee for once\nCoffee.\n"
const rain = "/paste in the rain\n/paste rain at noon\nRain.\n"

fn saved() -> List<u8> { read_file_bytes("my.cart") else panic("there's no cart") }

// Starts a night, and leaves him waiting for more once he has said a line.
fn start_with_coffee() -> HostProcess {
  sweeper = start_command(on_cart)
  sweeper.type_text(coffee)
  expect becomes_true(1s, () => sweeper.stdout().contains("the good coffee for once"))
  sweeper
}

test "an empty file starts night 1" with scenarios {
  with_tool(() => {
    write_file("my.cart", "")
    expect not visit("").contains("He knows you")
    expect visit("").contains("This is night 2.")
  })
}

test "he leaves alone a file that isn't a cart" with scenarios {
  with_tool(() => {
    write_file("diary.txt", "Monday. It rained all day.\n")
    expect_refusal("--cart diary.txt", "diary.txt", "it isn't a cart")
    expect read_file("diary.txt") == "Monday. It rained all day.\n"
  })
}

test "he leaves alone a cart that's damaged" with scenarios {
  with_tool(() => {
    _ = visit(coffee)
    first_night = saved()
    _ = visit(rain)
    var changed = saved()
    changed[changed.size - 1] ^= 1
    for damaged in [changed, copy saved()[..first_night.size], saved() + "\n".bytes] {
      write_file("my.cart", damaged)
      expect_refusal(on_cart, "my.cart", "the cart is damaged")
    }
  })
}

test "he leaves alone a cart that holds a line twice" with scenarios {
  with_tool(() => {
    var night = first_night()
    for typed in coffee.lines() { _ = night.hear(typed) }

    var past = night.memory_since(Extent {})
    past.lines.push(past.lines[0])
    past.poems[0].end = 2
    body = bytes.encode(past)
    write_file("my.cart", Header {}.adding(body).encode() + body)
    expect_refusal(on_cart, "my.cart", "it holds lines that break his rules")
  })
}

test "a cart is refused while it's open, and has all he printed once he's killed" with scenarios {
  with_tool(() => {
    sweeper = start_with_coffee()
    expect_refusal(on_cart, "my.cart", "it's open in another run")
    if each(true, false) { sweeper.signal(:kill) } else { power_loss() }

    next = visit("/poems")
    expect next.contains("This is night 2.") and next.contains("   1  the good coffee for once")
  })
}

test "commands that only show leave the file as it was" with scenarios {
  with_tool(() => {
    sweeper = start_with_coffee()
    before = saved()
    sweeper.type_text("/poems\n/poems 1\n/unpick\n/cart\n/help\n/quit\n")
    expect sweeper.wait_for_exit(1s) == 0 and saved() == before
  })
}

test "a paste that's ended by the end of the night is kept" with scenarios {
  with_tool(() => {
    _ = visit("/paste\nmilk\n{each("", "/quit\n")}")
    expect visit("/cart").contains("   1  something you pasted in: milk\n")
  })
}

// He has to stop at the next thing that he's told, with no answer.
fn expect_no_answer(sweeper: HostProcess, reason: Str) {
  printed = sweeper.stdout()
  sweeper.type_text("Zithers.\n")
  expect sweeper.wait_for_exit(1s) == 1
  expect sweeper.stdout() == printed and sweeper.stderr() == complaint("my.cart", reason)
}

test "he gives no answer that he can't save" with scenarios {
  with_tool(() => {
    sweeper = start_with_coffee()
    set_disk_fault(:full)
    expect_no_answer(sweeper, "the disk is full")
    set_disk_fault(:ok)
    next = visit("/poems\n/cart")
    expect next.contains("   1  the good coffee for once") and not next.contains("Zithers")
  })
}

test "he doesn't go on saving to a file that has been removed" with scenarios {
  with_tool(() => {
    sweeper = start_with_coffee()
    remove_file("my.cart")
    expect_no_answer(sweeper, "it has been moved, removed or replaced")
  })
}

test "he doesn't overwrite what was copied over his cart during the night" with scenarios {
  with_tool(() => {
    _ = visit("")
    (copied, reason) = each(
      (copy "Monday.\n".bytes, "it isn't a cart"),
      (saved(), "it has been moved, removed or replaced"),
    )

    sweeper = start_with_coffee()
    main_host().edit_disk(disk => disk.write_file("my.cart", copied))
    expect_no_answer(sweeper, reason)
    expect saved() == copied
  })
}

// A later night has each of these lines, and doesn't say it again when given the same scraps.
fn expect_remembered(heard: [Text]) {
  expect Set.of(heard.map(line => Text(line[6..]))).size == heard.size

  poems = numbered_lines(visit("/poems"))
  expect heard.all(line => poems.has(line))

  again = numbered_lines(visit(coffee + rain))
  expect again.all(line => heard.all(earlier => earlier[6..] != line[6..]))

  power_loss()
  expect numbered_lines(visit("/poems")) == poems + again
}

test "whatever fails, the cart opens again and has every line that was heard" with scenarios {
  with_tool(() => {
    earlier = if each(true, false) { visit(coffee) } else { "" }
    interrupted = simulate(() => run_command(on_cart, input: rain))
    expect_remembered(numbered_lines(earlier + interrupted.stdout))
  })
}

test "of runs that start together on a new cart, each has a night of its own or is refused"
    with scenarios {
  with_tool(() => {
    runs = simulate(only: [], () => tasks.map_index(3, _ => run_command(on_cart, input: rain)))
    nights = runs.filter(run => run.exit_code == 0)
    refusal = CommandResult {
      exit_code: 1,
      stderr: complaint("my.cart", "it's open in another run"),
    }

    expect nights.size >= 1 and runs.all(run => run.exit_code == 0 or run == refusal)
    expect visit("").contains("This is night {nights.size + 1}.")
    expect_remembered(nights.flat_map(run => numbered_lines(run.stdout)))
  })
}

test "a fix that he has answered outlasts a kill or a power cut" with scenarios {
  with_tool(() => {
    _ = visit("/paste teh end")
    sweeper = start_command(on_cart)
    sweeper.type_text("/fix teh the\n")
    expect becomes_true(1s, () => sweeper.stdout().contains("(1 fixed, 1 in the cart)"))
    if each(true, false) { sweeper.signal(:kill) } else { power_loss() }

    expect visit("/cart").contains("   1  something you pasted in: the end\n")
  })
}

test "whatever fails, a fix is kept whole or not at all, and is kept if he answered"
    with scenarios {
  with_tool(() => {
    _ = visit("/paste teh end\n/paste in teh rain")
    interrupted = simulate(() => run_command(on_cart, input: "/fix teh the\n"))
    power_loss()
    next = visit("/cart")
    is_kept = next.contains(": the end\n") and next.contains(": in the rain\n")
    is_lost = next.contains(": teh end\n") and next.contains(": in teh rain\n")
    expect is_kept or (is_lost and not interrupted.stdout.contains("fixed"))
  })
}
