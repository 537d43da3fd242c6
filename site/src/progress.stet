// Shows how much of an audience has acknowledged.
import ../../src/tally { Tally }

pub fn audience_size(total: Tally) -> Int { total.acknowledged + total.outstanding }

// This rounds down, so that 100% means everyone. It's none if there's nobody to count.
pub fn percent(total: Tally) -> Int? {
  claim if total.acknowledged >= 0 and total.outstanding >= 0 {
    (result == 100) == (total.acknowledged > 0 and total.outstanding == 0)
  }

  if audience_size(total) == 0 { none } else { total.acknowledged * 100 / audience_size(total) }
}

pub view Progress(share: Int?) {
  if share is some(done) {
    <span class="progress" class.complete={done == 100}>
      <span class="track"><span class="fill" style.width="{done}%"></span></span>
      <span class="number">"{done}%"</span>
    </span>
  } else {
    <span class="muted">"Nobody"</span>
  }
}

expect percent(Tally { acknowledged: 999, outstanding: 1 }) == 99
expect percent(Tally {}) is none
