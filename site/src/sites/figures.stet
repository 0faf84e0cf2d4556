// A placement with its figures, and how each of those reads in the panel and in both tables.
import ../rules/placement { Placement }
import ../rules/risk { PerMille }
import ../rules/score { Score }
import ../words { km, percent }

pub data Site { placement: Placement, score: Score, off_aim: PerMille }

pub table Figure | label: Str      | class: Literal {
  risk           | "Risk"          | "site-risk"
  off_aim        | "Off aim"       | "site-off-aim"
  stranded       | "Stranded"      | "site-stranded"
  drive          | "Typical drive" | "site-drive"
  reached        | "In reach"      | "site-reach"
}

pub fn Site.shown(self, figure: Figure) -> Text {
  match figure {
    :risk => percent(@score.risk)
    :off_aim => percent(@off_aim)
    :stranded => @score.stranded.map(percent) else "None"
    :drive => @score.drive().map(km) else "None"
    :reached => "{@score.targets_reached()} of {@score.drives.size}"
  }
}
