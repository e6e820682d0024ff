// Finds out whether a save would only repeat the artist's last one.
import cli
import io
import ./bundles
import ./records { Record }
import ./surveys { Found, Survey }

// Returns the artist's last save if that holds just the files of the new one. If there's any doubt
// it returns none, and leaves it to the new save to report what's wrong.
pub fn find_same(project: cli.File, spares: [cli.File], new: Record) -> Found? {
  {
    survey = surveys.survey_quietly(project, spares, new.scene)
    if has_gaps(survey) { return none }

    last = try survey.last_save(new.origin.artist, new.origin.came_from)
    record = match last {
      :stored(version) => try survey.record_of(version)
      :stranded(save) => save.record
    }

    if record.files != new.files { return none }
    match last {
      :stored(version) => verify("{project.path()}/{new.scene}", version.name, record)
      :stranded(save) => {
        // Such a copy stays once it's home, where later saves may have followed it.
        if not survey.is_complete { save.fail_if_has_stray_file() }
        verify(save.fallback, save.name, record)
      }
    }

    last
  } catch _ {
    none
  }
}

// What's there and can't be read may be a later save. A folder that's away is passed over, since a
// timer has to be of use in an outage too, and with a stick unplugged.
fn has_gaps(survey: Survey) -> Bool {
  is_project_away = survey.listing.stored.is_empty()
  not survey.findings.problems.is_empty() or not (survey.is_complete or is_project_away)
}

fn verify(store: Path, name: Str, record: Record) {
  bundles.verify(io.Folder.open_to_read(store).subfolder(name), record)
}
