// The options of every command that prints a report.
import cli
import ./kinds { Choice }
import ./report { Top }

pub data ReportOptions {
  top: Top = 10,       // list this many families and uncertain matches
  json: Bool,          // print everything, as JSON
  only: List<Choice>,  // count just these of own, shared, files and lazy, with commas between them
}

pub ReportOptions is cli.Cli { top as "-n --top N", only as "--only KINDS" }

pub type Style = text(top: Top) | json

pub fn ReportOptions.style(self) -> Style {
  if @json { :json } else { :text(@top) }
}

// Order doesn't matter, so each use of --only adds to the others.
pub fn ReportOptions.chosen_kinds(self) -> Choice? {
  if @only.is_empty() { none } else { Choice(@only.flat_map(choice => copy choice.listed)) }
}
