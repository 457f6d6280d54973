// Every file that the page gives out, and what it's called.
import browser
import ../rules/minutes { Minutes }
import ../rules/report
import ../rules/round { Round }
import ../rules/stored { Entry }
import ../rules/study { Study }
import ../rules/study_file

pub fn whole_study(study: Study) { download_study(study) }

pub fn blank_copy(study: Study) { download_study(study.blank_copy(), part: "blank copy") }

pub fn marks_of(study: Study, person: Size) {
  download_study(study.copy_for(person), part: study.round.plan.people[person])
}

// It holds just what was stored, to be mended by hand.
pub fn damaged_study(entry: Entry) { download(entry.text(), entry.title(), none, "json") }

pub fn meeting_minutes(round: Round, minutes: Minutes) {
  download(report.minutes_text(round, minutes), round.plan.title, "minutes", "md")
}

pub fn agreed_labels(round: Round, minutes: Minutes) {
  download(report.agreed_lines(round, minutes), round.plan.title, "agreed", "jsonl")
}

fn download_study(study: Study, part: Str? = none) {
  download(study_file.write(study), study.round.plan.title, part, "json")
}

// A file is named for its study, and then for the part of it that it holds, as in "Trips -
// Bo.json".
fn download(text: Str, title: Str, part: Str?, extension: Str) {
  name = if part is some(named) { "{title} - {named}" } else { Text(title) }
  Files.download(File([text], "{name}.{extension}"))
}
