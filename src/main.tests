// What the commands' tests share. Those are beside their modules, and run the real main on a
// simulated machine. It has no named pipes, so the scripts in test/ cover the serving.
import server/scenarios { CommandResult }

pub const reminder = `{{name}}, renew by {{due}}.`
pub const renewal = "Dear \{\{name}}, renew by \{\{due}}.\n"

// Of these, the third lacks its values and the last lacks an id.
pub const members = "account,name,due\n1,Ann,May\n2,Bo,May\n3,,\n4,Di,June\n,Ed,June\n"

pub const three_members = "account,name,due\n101,Ann,1 May\n102,Bo,2 May\n103,Cy,3 May\n"
pub const four_members = three_members + "104,Di,4 May\n"

// What a server leaves if it crashes during Bo's letter.
pub const crashed = `{"id_column":"account","marks":{"1":"handed_over","2":"offered"}}`

// Three letters went to a printer that jammed, and the server was killed during a fourth. The
// program saved this before it kept a history.
pub const jammed = `{"id_column": "account", "marks": `
  + `{"103": "handed_over", "101": "handed_over", "102": "offered", "104": "handed_over"}}`

// Runs `scene` on a machine that has the template t, the table m and, if it's given, m.progress.
pub fn with_mailing(
  template: Str = reminder,
  table: Str = members,
  saved: Str? = none,
  scene: fn(),
) {
  var files: List<(Str, [u8])> = [("t", template), ("m", table)]
  if saved is some(contents) { files.push(("m.progress", contents)) }
  scenarios.run(main, autostart: false, files: files, scene)
}

pub fn after_a_crash(scene: fn()) { with_mailing(saved: crashed, scene) }

pub fn after_a_jam(scene: fn()) {
  with_mailing(renewal, three_members + "104,Di,\n105,Ed,5 May\n", jammed, scene)
}

pub fn prints(text: Str) -> CommandResult { CommandResult { stdout: "{text}\n" } }

pub fn mistake(message: Str) -> CommandResult {
  CommandResult { exit_code: 2, stderr: "next-letter: {message}\n" }
}
