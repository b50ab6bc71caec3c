// quiet-ward [--favor ROOM] WARD
//
// Prints a night timetable that gathers a ward's noisy chores into bursts.
import cli
import glue
import io
import system
import tasks
import ./comparison { Comparison, NoTimetable }
import ./joins
import ./narrowing { Clash }
import ./old_module { WrongAnswer }
import ./report { report }
import ./search { Effort }
import ./ward { Ward }
import ./ward_file { Mistake }

// Gathers a ward's noisy night chores into bursts. WARD is a JSON file, or - for standard input.
data Options {
  ward: cli.FileOrDash,
  favor: cli.AnyText?,  // give this room the longest quiet it can get, even if others get less
}

Options is cli.Cli { ward as "WARD", favor as "--favor ROOM" }

data NotARoom { name: Text }

table Exit          | code: u8 {
  no_timetable      | 1
  bad_input         | 2
  output_lost       | 3
  old_module_failed | 4
}

fn stop(exit: Exit, message: Str) -> u8 {
  io.report(exit.code, "quiet-ward: {system.unquoted_line(message)}")
}

// Apart from --help, all that's printed is one report, on the comparison for the ward that was
// read. Favoring a room changes only the new plan, only if that room gains, and only the chores
// that are joined to it.
claim never uses Stdout except [io.write_stdout, cli.read, cli.report]

claim before io.write_stdout(printed) {
  not io.write_stdout called and any report(_, _) returned text { printed == text.bytes }
}

claim before report(night, comparison) {
  any ward_file.parse(_) returned parsed { parsed.0 == night and parsed.1 == comparison.ward }
    and any Comparison.for_ward(ward, effort) returned made {
      ward == comparison.ward and effort == Effort.for_ward(ward) and match comparison.favored {
        none => identical(made, comparison)
        some(room) => comparison.old_plan == made.old_plan
          and (comparison.new_plan.quiet_in(room) > made.new_plan.quiet_in(room)
            or comparison.new_plan == made.new_plan)
          and every i in 0..ward.chores.size {
            joins.is_joined(ward, room, :chore(i))
              or comparison.new_plan.slots[i] == made.new_plan.slots[i]
          }
      }
    }
}

fn room_named(ward: Ward, name: Text) -> Size {
  claim fails == not ward.rooms.has(name)
  claim if succeeds { result < ward.rooms.size and ward.rooms[result] == name }

  ward.rooms.find(name) else fail NotARoom { name }
}

fn plan_night(options: Options) -> Text {
  // The room that's favored is the one that was named, and otherwise none is.
  claim before report(_, comparison) {
    comparison.favored.map(room => comparison.ward.rooms[room]) == options.favor?.text()
  }

  (night, ward) = ward_file.parse(io.reader_or_stdin(options.ward.path()).read_all())
  effort = Effort.for_ward(ward)
  name = options.favor else return report(night, Comparison.for_ward(ward, effort))
  room = room_named(ward, name.text())
  report(night, Comparison.for_ward(ward, effort).favoring(room, effort))
}

fn main() -> u8 {
  claim if result == 0 { io.write_stdout returned _ or cli.read<Options> failed _ }

  options = cli.read<Options>("quiet-ward", reject_repeats: true) catch e { return cli.report(e) }
  text = plan_night(options) catch e {
    return match e {
      io.Error(failure) => stop(:bad_input, "{failure}")
      Mistake(mistake) => stop(:bad_input, mistake.message)
      NotARoom(unknown) =>
        stop(:bad_input, "--favor names \"{unknown.name}\", which isn't one of the ward's rooms")
      Clash(clash) => stop(:bad_input, "{clash}")
      NoTimetable(failure) => stop(:no_timetable, "{failure}")
      WrongAnswer(answer) => stop(:old_module_failed, "the old module is wrong: {answer.message}")
      glue.LibraryError(failure) => stop(:old_module_failed, "the old module failed: {failure}")
      tasks.StopReport(_) =>
        stop(:old_module_failed, "the old module stopped, or gave an answer that can't be used")
    }
  }

  io.write_stdout(text) catch e { return stop(:output_lost, "the output is incomplete: {e}") }
  0
}
