// How the scripts here run the commands in README.md. This file has no main, so it isn't a script.
import exec

const readme: [u8] = embed "../README.md"

// Returns each indented block from those words to the next heading.
pub fn commands_after(words: Str) -> List<Text> {
  text = readme.utf8_lossy()
  rest = text.cut_text(words).1 else panic("README.md doesn't say {words}")
  section = rest.cut_text("\n#").0
  section.split_text("\n\n").filter(it => it.starts_with("    ")).map(it => Text(it))
}

// Returns what the commands printed.
pub fn run(commands: Str) -> Text { exec.output(exec.any_shell("sh", commands), timeout: 60s) }
