// These tests run reusable steps through the real main, on a simulated machine.
// test/reuse.py runs them through a real shell.
import sim
import server/scenarios { main_host, start_command, write_file }
import ./harness { finish, pause, read_shown, reported, settle_at, writing }
import ./model { Actions, Jobs, Model, Reads, play }
import ./plans { File, Notebook, Plan, Witness, runs_of, start, step, three_steps, with_plan }

with Witness = Notebook.new()

test "a chain waits for work that's already running" with scenarios {
  with_plan(Plan { steps: three_steps(1s) }, () => {
    process = start()
    expect finish(process) == 0 and runs_of("wording") == 1
    expect reported(process.stdout(), "reused") == ["a.en.l 1 wording"]
    expect read_shown("a.en.l/preview.txt") == "[a][en][l][red]"
  })
}

test "a waiting chain keeps its job" with scenarios {
  with_plan(Plan { languages: ["en", "de"], steps: three_steps(1s) }, () => {
    process = start("--jobs 2")
    pause(900ms)
    expect reported(process.stdout(), "started") == ["a.en.s 1", "a.en.l 1"]
      and runs_of("wording") == 1
  })
}

test "canceling the chain that runs the work, or one that waits, harms no other" with scenarios {
  (edited, other) = each((File.s, File.l), (File.l, File.s))
  screen = each("a", "stubborn")
  with_plan(Plan { steps: three_steps(1s) }, () => {
    write_file("design/screens/a", screen)
    process = start()
    pause(300ms)
    process.type_text(writing(edited.path, "new"))
    expect finish(process) == 0
    expect reported(process.stdout(), "canceled") == ["a.en.{edited.name} 1"]
    expect Set.of(reported(process.stdout(), "built"))
      == Set.of(["a.en.{other.name} 1", "a.en.{edited.name} 2"])
    expect read_shown("a.en.{other.name}/preview.txt") == "[{screen}][en][{other.name}][red]"
    expect read_shown("a.en.{edited.name}/preview.txt") == "[{screen}][en][new][red]"
    expect runs_of("wording") == if edited is :s { 2 } else { 1 }
  })
}

test "the waiting chains show the error of a run that fails or times out" with scenarios {
  (screen, timeout, error) = each(
    ("BAD", "1m", "wording failed with exit code 3\n"),
    ("a", "500ms", "wording took longer than 500ms\n"),
  )
  with_plan(Plan { steps: three_steps(1s) }, () => {
    write_file("design/screens/a", screen)
    process = start("--timeout {timeout}")
    expect finish(process) == 1 and runs_of("wording") == 1
    expect reported(process.stdout(), "reused").is_empty()
    for name in ["a.en.s", "a.en.l"] { expect read_shown("{name}/error.txt") == error }
  })
}

test "a canceled chain's finished steps are kept, and the one that was stopped isn't"
    with scenarios {
  sim.set_max_delay(0ms)
  with_plan(Plan { sizes: ["s"], steps: three_steps(1s) }, () => {
    process = start()
    pause(1200ms)  // The first chain starts after a tick of 100 ms.
    process.type_text(writing("theme", "blue"))
    expect finish(process) == 0 and reported(process.stdout(), "reused") == ["a.en.s 2 wording"]
    expect ["wording", "layout", "drawing"].map(name => runs_of(name)) == [1, 2, 1]
  })
}

fn two_steps(first: Duration, second: Duration) -> Plan {
  Plan {
    sizes: ["s"],
    steps: [step("first", first, [`screens/{screen}`]), step("second", second, ["theme"])],
  }
}

test "later chains go by the time that a reused step's real run took" with scenarios {
  sim.set_max_delay(0ms)
  (delay, built) = each((1250ms, "1 2 3 4"), (750ms, "1 2 4"))
  with_plan(two_steps(1500ms, 500ms), () => {
    process = start("--nearly-done 50 --max-stale 1h")
    settle_at(process, 1)
    process.type_text(writing("theme", "blue"))
    settle_at(process, 2)
    expect reported(process.stdout(), "reused") == ["a.en.s 2 first"]

    process.type_text(writing("screens/a", "one"))
    pause(delay)
    process.type_text(writing("screens/a", "two"))
    expect finish(process) == 0
    expect reported(process.stdout(), "built").join(" ").replace("a.en.s ", "") == built
  })
}

test "a chain that has just reused a long run is nearly done" with scenarios {
  (screen, canceled) = each(("slow", 0), ("quick", 1))
  with_plan(two_steps(400ms, 1s), () => {
    write_file("design/screens/a", screen)
    process = start("--max-stale 1h")
    settle_at(process, 1)
    process.type_text(writing("screens/a", "other"))
    settle_at(process, 2)

    process.type_text(`{"write":{"screens/a":"` + screen + `","theme":"blue"}}` + "\n")
    pause(200ms)
    process.type_text(writing("theme", "green"))
    expect finish(process) == 0 and reported(process.stdout(), "canceled").size == canceled
  })
}

test "a chain that waits is as far along as the run that it waits for" with scenarios {
  with_plan(Plan { steps: three_steps(4s) }, () => {
    process = start("--nearly-done 50 --max-stale 1h")
    settle_at(process, 1)

    // The second preview's chain is canceled early, and its next one joins the first one's run.
    process.type_text(writing("screens/a", "new"))
    pause(2s)
    process.type_text(writing("sizes/l", "one"))
    pause(1s)
    process.type_text(writing("sizes/l", "two"))
    expect finish(process) == 0 and reported(process.stdout(), "canceled") == ["a.en.l 2"]
    expect reported(process.stdout(), "built").has("a.en.l 3")
  })
}

test "a warm start knows how long the kept outputs' runs took" with scenarios {
  with_plan(two_steps(1500ms, 500ms), () => {
    expect finish(start()) == 0
    process = start("--warm --nearly-done 50 --max-stale 1h")
    settle_at(process, 2)
    expect reported(process.stdout(), "reused").size == 2

    process.type_text(writing("screens/a", "one"))
    pause(500ms)
    process.type_text(writing("screens/a", "two"))
    pause(1250ms)
    process.type_text(writing("screens/a", "three"))
    expect finish(process) == 0 and reported(process.stdout(), "canceled") == ["a.en.s 3"]
  })
}

test "a start that's refused discards nothing" with scenarios {
  with_plan(Plan { steps: three_steps(1s) }, () => {
    process = start()
    settle_at(process, 1)
    expect finish(start()) == 2 and finish(process) == 0
    expect finish(start_command("project.json out --import nowhere")) == 2
    expect finish(start("--warm")) == 0 and Witness.visits().size == 5
  })
}

test "kept outputs give their room to a step that needs it" with scenarios {
  with_plan(two_steps(100ms, 100ms), () => {
    write_file("design/theme", "x".repeat(20_000))
    process = start()
    settle_at(process, 1)

    // The next picture only has room once the last one's kept copy has gone.
    main_host().edit_disk(disk => { disk.free_bytes = 50_000 })
    process.type_text(writing("screens/a", "new"))
    expect finish(process) == 0 and read_shown("a.en.s/preview.txt")?.size == 20_007
  })
}

// A refresh lets the same work run twice, even at once, so it's left to refresh.tests.
test "whatever is edited, canceled or killed, a preview is what running every step would give" (
  steps: [Reads; 3],
  jobs: Jobs,
  actions: Actions,
) with scenarios {
  set_time_limit(120s)
  with_plan(Model.new(steps).plan(), () => {
    play(steps, "--jobs {jobs} --nearly-done 100", actions.filter(action => action is not :refresh))
    for visit in Witness.visits() {
      expect visit.beside.size < jobs and not visit.beside.has(visit.work)
    }
  })
}

test "if nothing is stopped, no work that succeeds is done twice" (
  steps: [Reads; 3],
  jobs: Jobs,
  actions: Actions,
) with scenarios {
  set_time_limit(120s)
  with_plan(Model.new(steps).plan(), () => {
    edits = actions.filter(action => action is :write(_, _) | :idle(_))
    play(steps, "--jobs {jobs} --max-stale 0s", edits)
    works = Witness.visits().map(visit => visit.work).filter(work => not work.contains("BAD"))
    expect Set.of(works).size == works.size
  })
}

test "after a crash, a power cut or a bad disk, a warm start shows the right previews"
    with scenarios {
  set_time_limit(120s)
  steps: [Reads; 3] = [:wording, :size, :theme]
  with_plan(Model.new(steps).plan(), () => {
    expect finish(start()) == 0
    write_file("design/words/de", "new")
    _ = simulate(() => scenarios.run_command("project.json out --import design --warm"))

    // A fault may fail a chain, whose error then takes the picture's place.
    for name in ["s", "l"] {
      words = if read_shown("a.de.{name}/revision") == "1\n" { "de" } else { "new" }
      expect read_shown("a.de.{name}/preview.txt") == "[a][{words}][{name}][red]"
        or read_shown("a.de.{name}/error.txt") is not none
    }

    expect finish(start("--warm")) == 0
    for name in ["s", "l"] {
      expect read_shown("a.en.{name}/preview.txt") == "[a][en][{name}][red]"
      expect read_shown("a.de.{name}/preview.txt") == "[a][new][{name}][red]"
    }
  })
}
