// Accounts for the entries that a scan doesn't measure. Each is either a problem or left out.
import system { FsError }
import ./walk { Miss }

// Why something that may be input couldn't be measured.
pub type Cause =
  | disappeared
  | unreadable(FsError)
  | link
  | not_regular_file
  | negative_size
  | total_too_large
  | time_out_of_range
  | kept_changing

pub fn Cause.of(error: FsError) -> Cause {
  if error is :missing { :disappeared } else { :unreadable(error) }
}

pub fn Cause.description(self) -> Text {
  match self {
    :disappeared => "it disappeared during the survey"
    :unreadable(error) => "{error}"
    :link => "it's a link, which isn't followed"
    :not_regular_file => "it isn't a regular file"
    :negative_size => "its size is negative"
    :total_too_large => "it takes the total past 8 EiB"
    :time_out_of_range => "its time is outside the years 0 to 9999"
    :kept_changing => "it kept changing during the survey"
  }
}

pub data Problem { path: Text, cause: Cause }

pub fn Problem.message(self) -> Text { "{@path}: {@cause.description()}" }

// Why an entry is no part of any hour's input, or a marked folder goes unchecked.
pub table Omission | description: Str {
  hidden           | "as hidden by a leading . or _"
  outside_hours    | "as outside every hour's folder"
  link             | "as links"
  not_reports      | "as marked folders that aren't reports"
}

// The example is the first that was found, except that for `not_reports` it's the first by name.
pub data LeftOut { count: Int, example: Text }

pub data Remarks { problems: List<Problem> = [], left_out: Map<Omission, LeftOut> = Map() }

pub fn Remarks.add_problem(edit self, path: Str, cause: Cause) {
  @problems.push(Problem { path, cause })
}

// Counts `count` entries, of which `path` is the first.
pub fn Remarks.leave_out(edit self, path: Str, omission: Omission, count: Int = 1) {
  edit left_out = @left_out.get_or_insert(omission, LeftOut { count: 0, example: path })
  left_out.count += count
  if omission is :not_reports and path < left_out.example { left_out.example = path }
}

pub fn Remarks.add_all(edit self, later: Remarks) {
  @problems += later.problems
  for omission, found in later.left_out { @leave_out(found.example, omission, found.count) }
}

// Hadoop and Spark don't read these, such as ._SUCCESS.crc and _temporary.
pub fn is_hidden(name: [u8]) -> Bool { name.starts_with(".") or name.starts_with("_") }

// What a walk missed that may be input, with `prefix` before each path.
pub fn problems_among(misses: [Miss], prefix: Str = "") -> List<Problem> {
  misses
    .filter(miss => may_be_input(miss))
    .map(miss => Problem { path: "{prefix}{miss.path}", cause: Cause.of(miss.reason) })
}

// Writers rename and remove their hidden files all the time.
fn may_be_input(miss: Miss) -> Bool {
  miss.reason is not :missing or not is_hidden(miss.path.cut_last('/').1 else miss.path)
}
