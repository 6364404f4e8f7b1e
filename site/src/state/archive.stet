// The album that's open.
import ../rules/sample { sample_album }
import ../rules/survey { Survey, survey_all }

pub var album = sample_album()
pub live surveys = survey_all(@album)
