// Everything that's in the drains. Only this file can change it, so its claims hold for the page.
import ./calendar { Time }
import ./drains { Drains }
import ./speck { Speck }
import ./sweeping { Source, Sweeping }

pub type Flow {
  pub readonly drains: Drains,
  pub readonly now: Time = 0,
  pub readonly sweepings: List<Sweeping> = [],
}
  // Each sweeping's specks are all accounted for.
  claim every sweeping in @sweepings { sweeping.moving.size + sweeping.washed_out == sweeping.size }

pub fn Flow.new(take drains: Drains) -> Flow { Flow { drains } }

pub fn Flow.sweep_in(edit self, source: Source, take specks: List<Speck>) {
  claim @sweepings == old @sweepings + [Sweeping { source, size: specks.size, moving: specks }]
  claim identical(self, Flow { ..old self, sweepings: @sweepings })

  @sweepings.push(Sweeping { source, size: specks.size, moving: specks })
}

// Time never runs backward, since that would carry every speck uphill.
pub fn Flow.run_until(edit self, time: Time) {
  claim @now == max(old @now, time)

  @now = max(@now, time)
  for edit sweeping in @sweepings { sweeping.wash_out(@now) }
}
