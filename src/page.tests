import server/scenarios { run_command }
import ./harness { page_has }
import ./main as keepup

fn say_ok() -> u8 {
  Console.print("ok")
  0
}

test "a picture is shown in an img, and any other result in a sandboxed iframe" with scenarios {
  (extension, element) = each(
    ("svg", "<img alt='s0.en.s' src='./revisions/s0.en.s.1/preview.svg'>"),
    ("PNG", "<img alt='s0.en.s' src='./revisions/s0.en.s.1/preview.PNG'>"),
    ("html", "<iframe title='s0.en.s' sandbox src='./revisions/s0.en.s.1/preview.html'>"),
  )
  project_file = `{"screens":["s0"],"languages":["en"],"sizes":["s"],"reads":["d"],`
    + `"steps":[{"name":"draw","run":"echo ok"}],"extension":"`
    + extension
    + `"}`
  scenarios.run(
    keepup.main,
    autostart: false,
    files: [("project.json", project_file)],
    other_programs: _ => say_ok(),
    () => {
      expect run_command("project.json out").exit_code == 0
      expect page_has(element)
    },
  )
}
