// Words the end of a comparison: who wins, or why nobody does. The verdict module decides.
import ./contest { Contest }
import ./scores { Measure }
import ./verdict

pub fn conclusion(contest: Contest, preferred: Measure? = none) -> Text {
  claim match verdict.winner(contest.scores_by_layout, contest.strictness, preferred) {
    some(best) => result.starts_with("{preference_line(preferred)}Winner: {contest.names[best]}\n")
    none => result.starts_with("{preference_line(preferred)}No winner:")
  }

  winner = verdict.winner(contest.scores_by_layout, contest.strictness, preferred)
  outcome = match winner {
    some(best) => "Winner: {contest.names[best]}\n{why_it_wins(contest, best)}\n"
    none => "No winner: no layout stands clear of all the others.\n"
      + ruled_out_lines(contest, preferred)
      + too_few_days_line(contest)
  }

  // Where the preference didn't decide, the conclusion ends by saying why.
  caveats: Text = match (preferred, winner) {
    (none, _) => ""
    (some(measure), some(best)) => too_close_lines(contest, measure, best)
    (some(measure), none) => stranding_lines(contest, measure)
  }

  "{preference_line(preferred)}{outcome}{caveats}"
}

table preference_line(preferred: Measure?) -> Str {
  none               => ""
  some(:left_behind) => "Preferred: fewer vehicles left behind.\n"
  some(:stranded)    => "Preferred: fewer vehicles stranded.\n"
  some(:road_time)   => "Preferred: fewer minutes on the road.\n"
}

fn why_it_wins(contest: Contest, best: Size) -> Text {
  if verdict.winner(contest.scores_by_layout, contest.strictness, none) == best {
    "Against every other layout, it's clearly better on at least one measure and clearly worse on none."
  } else {
    "It wins only by that preference, and is clearly worse on another measure."
  }
}

// Names each layout that's beaten, and the first that beats it.
fn ruled_out_lines(contest: Contest, preferred: Measure?) -> Text {
  Contest { names, scores_by_layout, strictness } = contest
  var text = ""
  for loser, scores in scores_by_layout {
    beaten_by = scores_by_layout.find_where(
      rival => verdict.beats(rival, scores, strictness, preferred)
    ) else continue
    text.add("Ruled out: {names[loser]}, which is beaten by {names[beaten_by]}.\n")
  }

  text
}

// Even the steadiest difference needs more days than the strictness to stand clear.
fn too_few_days_line(contest: Contest) -> Text {
  Contest { names, scores_by_layout, strictness } = contest
  days = scores_by_layout[0].size
  if days > strictness { return "" }
  "It takes at least {strictness + 1} days to tell {names.size} layouts apart.\n"
}

// Names each layout that the winner didn't beat on the preferred measure.
fn too_close_lines(contest: Contest, preferred: Measure, best: Size) -> Text {
  Contest { names, scores_by_layout, strictness } = contest
  var text = ""
  for other, scores in scores_by_layout {
    if other != best
        and verdict.is_too_close(scores_by_layout[best], scores, strictness, preferred) {
      text.add(
        "Against {names[other]}, the preferred measure is too close to call, so the other measures decided.\n"
      )
    }
  }

  text
}

// Names each pair in which stranding cancels a lead on the preferred measure.
fn stranding_lines(contest: Contest, preferred: Measure) -> Text {
  Contest { names, scores_by_layout, strictness } = contest
  var text = ""
  for first, scores in scores_by_layout {
    for second, rival in scores_by_layout {
      if verdict.stranding_outweighs(scores, rival, strictness, preferred) {
        text.add(
          "Stranding outweighs the preference: {names[first]} clearly strands more than {names[second]}.\n"
        )
      }
    }
  }

  text
}
