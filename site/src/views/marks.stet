// The small signs that stand for verdicts and questions all over the page.
import icons { Icon }
import ../desk
import ../dispatch
import ../rules/call { Answer }
import ../rules/fleet
import ../rules/lineup { count_after }
import ../rules/questions { Question }
import ../rules/truck { Truck }
import ../rules/verdict { Verdict }

pub view VerdictIcon(verdict: Verdict) {
  match verdict {
    :will_work => <Icon name={icons.circle_check}/>
    :might_work => <Icon name={icons.circle_question_mark}/>
    :ruled_out => <Icon name={icons.circle_x}/>
  }
}

pub view VerdictBadge(verdict: Verdict) {
  <span class="pill is-{verdict.name}"><VerdictIcon verdict={verdict}/>{verdict.label}</span>
}

pub view BusyMark(truck: Truck) {
  if dispatch.board.is_out(truck) {
    <p class="busy-mark">"Out on a job"</p>
  } else if dispatch.kept.find_where(pick => pick == truck) is some(place) {
    <p class="busy-mark">"Kept for {dispatch.board.on_hold[place].number}"</p>
  }
}

pub view QuestionIcon(question: Question) {
  match question {
    :trouble => <Icon name={icons.wrench}/>
    :vehicle => <Icon name={icons.car}/>
    :ceiling => <Icon name={icons.arrow_up_to_line}/>
    :ground => <Icon name={icons.mountain}/>
    :wheels => <Icon name={icons.rotate_cw}/>
    :drive => <Icon name={icons.cog}/>
    :riders => <Icon name={icons.users}/>
  }
}

// The size that each group would have if this answer were picked.
pub view Counts(answer: Answer, id: HtmlName) {
  sizes = Verdict.all.map(verdict => count_after(fleet.trucks, desk.current, answer, verdict))

  <GroupSizes sizes={sizes} id={id}/>
}

pub view GroupSizes(sizes: [Int], id: HtmlName) {
  <span class="counts" id={id}>
    for verdict in Verdict.all {
      count = sizes[Int(verdict)]
      <span class="count is-{verdict.name}" class.zero={count == 0}>
        <b>"{count}"</b><span class="sr-only">" {verdict.label.lower_ascii()}. "</span>
      </span>
    }
  </span>
}

// Says what the colors of the counts mean.
pub view CountsKey() {
  <p class="counts-key">
    for verdict in Verdict.all { <VerdictBadge verdict={verdict}/> }
  </p>
}
