// How each student who has a part is getting on.
import fields
import extra/data_table
import extra/data_table { column }
import widgets/relative_time { RelativeTime }
import ../../src/readiness { SpeechReport }

data Student {
  id: Text,
  name: Text,
  learned: Int = 0,
  left: Int = 0,
  reset: Int = 0,
  last_attempt: Moment? = none,
}

Student is fields.Fields

// Those with the most left to learn come first.
fn tally(speeches: [SpeechReport]) -> List<Student> {
  var students = Map<Text, Student>()
  for effort in speeches.flat_map(speech => speech.efforts) {
    id = effort.student_id
    edit student = students.get_or_insert(id, Student { id, name: effort.name })
    if effort.standing is :learned { student.learned += 1 } else { student.left += 1 }
    if effort.standing is :reset { student.reset += 1 }
    if effort.last_attempt is some(at) {
      student.last_attempt = max(at, student.last_attempt else at)
    }
  }

  students.values().sorted_by(student => -student.left)
}

pub view StudentTable(speeches: List<SpeechReport>) {
  live columns = [
    column("name", "Student"),
    column("learned", "Learned"),
    column("left", "Left to learn", numeric: true),
    column("reset", "Changed", numeric: true),
    column("last_attempt", "Last rehearsed"),
  ]
  live students =
    data_table.table(tally(speeches), student => student.id, @columns, is_paged: false)

  <data_table.Table table={@students} label="Students" empty="Nobody has been cast yet.">
    view cell(student, field) {
      match field {
        "learned" => <Learned student={student}/>
        "last_attempt" => if student.last_attempt is some(at) {
          <RelativeTime at={at} is_past={true}/>
        } else {
          "Not yet"
        }
        else => "{@students.cell_text(student, field)}"
      }
    }
  </data_table.Table>
}

view Learned(student: Student) {
  live total = student.learned + student.left

  <span class="row">
    <progress aria-hidden="true" style.width="6rem" value={student.learned} max={@total}></progress>
    "{student.learned} of {@total}"
  </span>
}
