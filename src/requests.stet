// Carries out a kiosk's request, and returns the reply.
import ./kiosk { Kiosk, Visitor }
import ./protocol { Request }
import ./refusal { Refusal }
import ./replies
import ./report
import ./store_client { ask_to_close, ask_to_count, latest_saved, ask_to_open }
import ./visit { Visit }

// The claims go request by request, in the order of the code. They give every reply exactly, so
// a visit's lengths are only in a trial to draw, and in the reveal once it's finished.
pub fn respond(edit kiosk: Kiosk, request: Request) -> Text {
  // A refused request changes nothing, and nor does one that only asks or is about a group.
  claim if fails or request is :next | :gallery | :chart(_) | :groups | :open(_) | :close(_) {
    identical(kiosk, old kiosk)
  }

  // A request that needs a visit is refused without one, so a visit that has ended can't come back.
  claim if old kiosk.visitor is none and request is :next | :answer(_, _) | :reveal_result {
    fails Refusal.no_visit
  }

  // START is refused just if it names a group that isn't open. It makes a new visit, shuffled by 64
  // random bits that were drawn for it, in the group that has that name now, and otherwise in none.
  claim if request is :start(none) { succeeds and kiosk.visitor?.membership is none }
  claim if request is :start(some(name)) {
    any latest_saved() returned saved {
      if saved.is_open(name) {
        succeeds and kiosk.visitor?.membership == saved.join(name)
      } else {
        fails Refusal.no_group
      }
    }
  }

  claim if request is :start(_) and succeeds {
    result == replies.started()
      and kiosk.visitor?.idle == 0s
      and any Random.bytes(size) returned drawn {
        size == 8 and kiosk.visitor?.visit == Visit(drawn.load_le64(0))
      }
  }

  // NEXT gives the current trial, or says that there are no more.
  claim if request is :next and old kiosk.visitor is some(was) {
    succeeds
      and result == if was.visit.trial() is some(trial) { replies.drawing(trial) } else { "DONE" }
  }

  // ANSWER is accepted just for the current trial. It reaches the visit as it was given, and
  // restarts the two minutes. replies.stet has what its feedback may say.
  claim if request is :answer(number, place) and old kiosk.visitor is some(was) {
    if was.visit.trial()?.number == number {
      spec next = was.visit.after_answer(number, place)
      succeeds
        and kiosk.visitor == Visitor { ..was, visit: next.0, idle: 0s }
        and result == replies.feedback(next.1)
    } else {
      fails Refusal.wrong_trial
    }
  }

  // REVEAL is accepted just when the trials are over. It ends the visit, counts any bias, and
  // reports that same bias with what the gallery said.
  claim if request is :reveal_result and old kiosk.visitor is some(was) {
    succeeds == (was.visit.trial() is none)
      and if was.visit.outcome() is some(outcome) {
        succeeds and kiosk.visitor is none and match outcome {
          :inconclusive(doubt) => result == report.inconclusive(was.visit, doubt)
          :measured(measurement) => any ask_to_count(_, _) returned entry {
            result == report.measured(was.visit, measurement.bias, entry)
          }
        }
      }
  }

  // Only REVEAL counts a visitor. It does so once at most, after it has ended their visit, and with
  // that visit's own result and group.
  claim before ask_to_count(measurement, membership) {
    request is :reveal_result
      and ask_to_count never called
      and Kiosk.finish returned _
      and old kiosk.visitor is some(was)
      and was.visit.outcome() == :measured(measurement)
      and membership == was.membership
  }

  // ABANDON ends any visit.
  claim if request is :abandon { succeeds and kiosk.visitor is none and result == "ABANDONED" }

  // GALLERY, CHART and GROUPS each come from one reading of what's saved. Just the chart of a group
  // that isn't open is refused.
  claim if request is :gallery {
    any latest_saved() returned saved { succeeds and result == replies.statistics(saved.gallery()) }
  }

  claim if request is :chart(none) {
    any latest_saved() returned saved {
      succeeds and result == replies.gallery_chart(saved.gallery())
    }
  }

  claim if request is :chart(some(name)) {
    any latest_saved() returned saved {
      if saved.is_open(name) {
        succeeds and result == replies.group_chart(name, saved.group(name).members)
      } else {
        fails Refusal.no_group
      }
    }
  }

  claim if request is :groups {
    any latest_saved() returned saved {
      succeeds and result == replies.group_list(saved.open_groups())
    }
  }

  // Only OPEN opens a group, and it's the one that it names. It's always tried, and is refused only
  // if its change is.
  claim before ask_to_open(name) { request == :open(name) }
  claim if request is :open(name) {
    ask_to_open(name) called and succeeds == (ask_to_open returned _)
  }

  claim every ask_to_open(name) returned saved {
    succeeds and result == replies.opened(name, saved)
  }

  // The same goes for CLOSE.
  claim before ask_to_close(name) { request == :close(name) }
  claim if request is :close(name) {
    ask_to_close(name) called and succeeds == (ask_to_close returned _)
  }

  claim every ask_to_close(name) returned saved {
    succeeds and result == replies.closed(name, saved)
  }

  // A word in a name's place that isn't a name is always refused.
  claim if request is :misnamed { fails Refusal.bad_name }

  match request {
    :start(group) => {
      membership = if group is some(name) { some(latest_saved().join(name)) } else { none }
      kiosk.start(Random.bytes(8).load_le64(0), membership)
      replies.started()
    }
    :next => if kiosk.trial() is some(trial) { replies.drawing(trial) } else { "DONE" }
    :answer(number, place) => replies.feedback(kiosk.answer(number, place))
    :reveal_result => reveal_result(edit kiosk)
    :abandon => {
      kiosk.abandon()
      "ABANDONED"
    }
    :gallery => replies.statistics(latest_saved().gallery())
    :chart(none) => replies.gallery_chart(latest_saved().gallery())
    :chart(some(name)) => replies.group_chart(name, latest_saved().group(name).members)
    :groups => replies.group_list(latest_saved().open_groups())
    :open(name) => replies.opened(name, ask_to_open(name))
    :close(name) => replies.closed(name, ask_to_close(name))
    :misnamed => fail Refusal.bad_name
  }
}

fn reveal_result(edit kiosk: Kiosk) -> Text {
  (visitor, outcome) = kiosk.finish()
  match outcome {
    :measured(measurement) => {
      entry = ask_to_count(measurement, visitor.membership)
      report.measured(visitor.visit, measurement.bias, entry)
    }
    :inconclusive(doubt) => report.inconclusive(visitor.visit, doubt)
  }
}
