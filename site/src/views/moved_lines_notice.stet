// Says which other lines' calls were changed by the counts that have just been saved.
import ../line_notice
import ../wording
import ../workspace

pub view MovedLinesNotice() {
  if line_notice.lines.is_empty() { return }

  <div class="moved-lines alert warning" role="alert">
    <p class="moves">
      for line in line_notice.lines key line.at {
        name = workspace.name_of(line.at)
        <span class="move">
          <bdi>{name}</bdi>
          "{wording.possessive_ending(name)} calls went from {line.before} to {line.after}."
        </span>
        " "
      }
    </p>
    <strong>
      if line_notice.lines.size == 1 {
        "Enter its counts last."
      } else {
        "Enter each line's counts last."
      }
    </strong>
  </div>
}
