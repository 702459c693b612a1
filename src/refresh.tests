// These tests change a tool and refresh the real main, on a simulated machine.
// test/refresh.py does that with a real shell.
import io
import server/scenarios { main_host, start_command }
import ./harness { finish, page_has, pause, read_shown, reported, settle_at, writing }
import ./model { Actions, Jobs, Model, Reads, play }
import ./plans {
  Notebook, Plan, Step, Witness, change_tool, refresh_line, runs_of, start, step, three_steps,
  with_plan,
}

with Witness = Notebook.new()

const all_new = "[a][en]new[s]new[red]new"

test "a refresh cancels outdated chains, and a preview shows what it did meanwhile" with scenarios {
  with_plan(Plan { sizes: ["s"], steps: three_steps(1s) }, () => {
    process = start()
    settle_at(process, 1)
    process.type_text(writing("screens/a", "b"))
    pause(300ms)
    process.type_text(writing("screens/a", "a"))
    change_tool(process, "new")
    pause(1s)
    expect reported(process.stdout(), "canceled") == ["a.en.s 2"]
    expect read_shown("a.en.s/preview.txt") == "[a][en][s][red]"
    expect finish(process) == 0 and read_shown("a.en.s/preview.txt") == all_new
  })
}

test "a run that spans a refresh serves the chains that waited for it, and isn't kept"
    with scenarios {
  with_plan(Plan { steps: three_steps(1s) }, () => {
    process = start("--max-stale 0s")
    pause(500ms)
    change_tool(process, "new")
    expect finish(process) == 0 and runs_of("wording") == 2
    expect reported(process.stdout(), "reused").has("a.en.l 1 wording")
    expect read_shown("revisions/a.en.s.1/preview.txt") == "[a][en][s]new[red]new"
    expect read_shown("a.en.s/preview.txt") == all_new
  })
}

test "a new chain takes neither the output nor the error of a run from before a refresh"
    with scenarios {
  old_tool = each("old", "BAD")
  plan = Plan {
    steps: [step("drawing", 3s, ["theme"]), Step { name: "size", run: "size 1", reads: none }],
  }

  with_plan(plan, () => {
    process = start("--max-stale 0s")
    settle_at(process, 1)

    // With nothing kept, an edit has just a.en.l run the drawing that both previews need.
    main_host().run_function(() => io.remove_tree("out/.keepup/kept") catch e { panic("{e}") })
    Witness.set_tool(old_tool)
    process.type_text(writing("sizes/l", "xl"))
    pause(1s)
    change_tool(process, "new")
    expect finish(process) == 0 and runs_of("drawing") == 3
    expect reported(process.stdout(), "failed").size == if old_tool == "BAD" { 1 } else { 0 }
    for name in ["a.en.s", "a.en.l"] {
      expect read_shown("{name}/preview.txt") is some(text) and text.starts_with("[red]new[a]")
    }
  })
}

test "whenever the tool is changed and refreshed, no later revision has the old one's work" (
  steps: [Reads; 3],
  jobs: Jobs,
  may_cancel: Bool,
  actions: Actions,
) with scenarios {
  set_time_limit(120s)
  with_plan(Model.new(steps).plan(), () => {
    max_stale = if may_cancel { "5s" } else { "0s" }
    play(steps, "--jobs {jobs} --max-stale {max_stale}", actions)
    for visit in Witness.visits() { expect visit.beside.size < jobs }
  })
}

// Builds the one preview with the old tool, and makes sure that a power cut leaves what's kept.
fn with_old_outputs(scene: fn()) {
  with_plan(Plan { sizes: ["s"], steps: three_steps(100ms) }, () => {
    expect finish(start()) == 0
    main_host().run_function(() => io.sync_tree("out") catch e { panic("{e}") })
    Witness.set_tool("new")
    scene()
  })
}

// Revision 2 is a warm start, and 3 its refresh, so the next start is 4 just if that was saved.
fn expect_refresh_to_last(printed: Str) {
  expect finish(start_command("project.json out --warm")) == 0
  is_saved = read_shown("a.en.s/revision") == "4\n"
  expect is_saved or not printed.contains("revision 3")
  if is_saved { expect read_shown("a.en.s/preview.txt") == all_new }
}

test "after a crash, a power cut or a bad disk, a refresh that was saved has discarded for good"
    with scenarios {
  set_time_limit(120s)
  with_old_outputs(() => {
    var printed = ""
    simulate(() => {
      printed = scenarios.run_command("project.json out --warm", input: refresh_line).stdout
    })

    expect_refresh_to_last(printed)
  })
}

test "a refresh that can't discard the outputs stops keepup, and isn't saved" with scenarios {
  with_old_outputs(() => {
    process = start("--warm")
    settle_at(process, 2)
    main_host().edit_disk(disk => { disk.failing_changes = [0] })
    process.type_text(refresh_line)
    expect process.wait_for_exit(1s) == 2 and not process.stderr().contains("refused")
    expect process.stdout().ends_with("settled at revision 2\n")
    expect page_has("0 of 1 preview")
    expect finish(start("--warm")) == 0 and read_shown("a.en.s/revision") == "3\n"
  })
}
