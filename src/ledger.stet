// Ranks districts by their shortfall, and compares each canal's head with its tail.
//
// Verdicts go by percentages as they're printed, so that the two never seem to disagree.
import ./districts { District, Reach }
import ./grid { Frame }
import ./tally { Tally }
import ./volumes { Liters, Rounded }

pub type Percent = Decimal(1)

// A district is short if its crops lack this much of what they need. Molden and Gates (1990) stop
// calling a supply good there.
const short_from: Percent = 10.0

// A canal is uneven if its head's and tail's shortfalls are this many points apart.
const uneven_from: Percent = 10.0

// A district is judged only if this much of its land was seen.
const min_seen: Percent = 50.0

// It's called adequate only if one pixel in this many of its seen land is crop. A few trees say
// nothing of how the rest was watered.
const land_per_crop = 20

// Only a district can be overlapped, and only a field can have the last two.
pub table Status | label: Str        | is_ranked: Bool {
  short          | "short"           | true
  adequate       | "adequate"        | true
  little_crop    | "too little crop" | false
  no_need        | "no need"         | false
  no_crop        | "no crop"         | false
  hidden         | "too little seen" | false
  overlapped     | "overlapped"      | false
  too_small      | "too small"       | false
  not_irrigated  | "not irrigated"   | false
}

// `seen` is the land that was seen, as a share of the district's pixels that aren't open water.
// `position` is the district's in its file. `held` is the scene's pixels in its boundary, of which
// the tally has those that no earlier district took.
pub data Account {
  position: Size,
  name: Text,
  canal: Text,
  reach: Reach,
  tally: Tally,
  held: Int,
  seen: Percent,
  used: Liters,
  short: Liters,
}

// The accounts are in order of rank, and the volumes' parts are in the same order.
pub type Ledger {
  pub readonly accounts: List<Account>,
  pub readonly used: Rounded,
  pub readonly short: Rounded,
}
  claim @used.parts.size == @accounts.size and @short.parts.size == @accounts.size

  // Each volume is that of the account beside it, to within a cubic meter.
  claim every i, account in @accounts {
    -1000 < 1000 * @used.parts[i] - account.used < 1000
      and -1000 < 1000 * @short.parts[i] - account.short < 1000
  }

  // Each total is the nearest cubic meter to the sum of the accounts' liters.
  claim -500 < 1000 * @used.total - @accounts.sum(account => account.used) <= 500
  claim -500 < 1000 * @short.total - @accounts.sum(account => account.short) <= 500

fn percent(share: F64) -> Percent {
  claim (result >= 10.0) == (1000.0 * share >= 99.5)
  claim (result >= 50.0) == (1000.0 * share >= 499.5)

  Percent.units((1000.0 * share).round().to_int(0, 1000) else panic("a share is from 0 to 1"))
}

pub fn shortfall_percent(tally: Tally) -> Percent? { tally.shortfall().map(percent) }

// `beyond` is the district's pixels that the scene doesn't reach, which aren't in its tally.
pub fn seen_share(tally: Tally, beyond: F64) -> Percent {
  // A district whose land is mostly unseen isn't taken for one that's half seen, nor the other way
  // round, however much open water it has.
  spec seen = F64(tally.land)
  spec rest = F64(tally.unseen) + beyond
  spec is_sound = tally.land >= 0 and tally.unseen >= 0 and 0.0 <= beyond <= 1e30
  claim if result >= 50.0 and is_sound { seen >= 0.4994 * (seen + rest) }
  claim if result < 50.0 and is_sound and tally.pixels > 0 { seen < rest }
  claim if tally.pixels == 0 { result == 0.0 }

  if tally.pixels == 0 { return 0.0 }
  not_water = F64(tally.land + tally.unseen) + beyond
  if not_water == 0.0 { 100.0 } else { percent(F64(tally.land) / not_water) }
}

pub fn status_of(tally: Tally, seen: Percent) -> Status {
  if seen < min_seen { return :hidden }
  shortfall = shortfall_percent(tally) else return if tally.crop == 0 { :no_crop } else { :no_need }
  if shortfall >= short_from { return :short }
  if land_per_crop * tally.crop < tally.land { :little_crop } else { :adequate }
}

pub fn Account.status(self) -> Status {
  // It's never ranked on what's left once earlier districts have taken most of it.
  spec taken = @held - @tally.pixels
  claim (result is :overlapped) == (2 * taken > @held)
  claim if result.is_ranked { taken <= @tally.pixels }

  // It's short only if its crops were seen to lack a tenth of their need, to the nearest 0.1%. How
  // much went unseen can only stop it from being judged.
  claim if result is :short {
    @seen >= 50.0 and @tally.needed > 0 and F64(@tally.short) >= 0.0994 * F64(@tally.needed)
  }

  claim if @seen >= 50.0 and @tally.needed > 0 and F64(@tally.short) >= 0.1 * F64(@tally.needed) {
    result is :short | :overlapped
  }

  // Nobody is told that all is well on the word of a sliver of crop.
  claim if result is :adequate { 20 * @tally.crop >= @tally.land }
  claim if result is :little_crop { 20 * @tally.crop < @tally.land }

  claim if result.is_ranked { @seen >= 50.0 }
  claim if result is :no_crop { @tally.crop == 0 }

  if 2 * @tally.pixels < @held { :overlapped } else { status_of(@tally, @seen) }
}

// The largest share comes first, and then the largest volume. Those that aren't ranked come last.
pub fn rank_key(status: Status, tally: Tally) -> (Bool, F64, Int) {
  if status.is_ranked and tally.shortfall() is some(share) {
    (false, -share, -tally.short)
  } else {
    (true, 0.0, 0)
  }
}

// A micrometer on a square meter is a milliliter.
fn liters(micrometers: Int, frame: Frame) -> Liters {
  claim if 0 <= micrometers <= 1_000_000_000_000_000 and 0.01 <= frame.cell_size <= 1e8 {
    (1000.0 * F64(result) - F64(micrometers) * frame.cell_size * frame.cell_size).abs()
      <= 501.0 + 1e-11 * F64(result)
  }

  (F64(micrometers) * frame.cell_area() / 1000.0).round().to_int(0)
    else panic("a grid that fits on the Earth holds fewer liters than an Int")
}

// In the file's order.
fn accounts_of(
  all: [District],
  tallies: [Tally],
  held: [Int],
  beyond: [F64],
  frame: Frame,
) -> List<Account> {
  require tallies.size == all.size, held.size == all.size, beyond.size == all.size
  claim result.size == all.size
  claim every i, account in result {
    (account.name, account.canal, account.reach) == (all[i].name, all[i].canal, all[i].reach)
      and account.position == i
      and account.tally == tallies[i]
      and account.held == held[i]
      and account.seen == seen_share(tallies[i], beyond[i])
      and account.used == liters(tallies[i].used, frame)
      and account.short == liters(tallies[i].short, frame)
  }

  var accounts = List<Account>()
  for index, district in all {
    tally = tallies[index]
    accounts.push(Account {
      position: index,
      name: district.name,
      canal: district.canal,
      reach: district.reach,
      tally,
      held: held[index],
      seen: seen_share(tally, beyond[index]),
      used: liters(tally.used, frame),
      short: liters(tally.short, frame),
    })
  }

  accounts
}

pub fn Ledger.of(
  all: [District],
  tallies: [Tally],
  held: [Int],
  beyond: [F64],
  frame: Frame,
) -> Ledger {
  require tallies.size == all.size, held.size == all.size, beyond.size == all.size

  // Ranking only reorders the districts, each with its own tally.
  claim is_permutation(result.accounts, accounts_of(all, tallies, held, beyond, frame))

  var accounts = accounts_of(all, tallies, held, beyond, frame)
  accounts.sort_by(account => rank_key(account.status(), account.tally))
  used = volumes.round_together(accounts.map(account => account.used))
  short = volumes.round_together(accounts.map(account => account.short))
  Ledger { accounts, used, short }
}

// The shortfalls of a canal's ranked head districts together, and of its ranked tail districts.
pub data Canal { name: Text, head: Percent?, tail: Percent? }

pub table Evenness | label: Str {
  tail_worse       | "tail is worse off"
  head_worse       | "head is worse off"
  even             | "even"
  unknown          | "can't compare"
}

pub fn Canal.gap(self) -> Percent? { (try @tail) - (try @head) }

pub fn Canal.evenness(self) -> Evenness {
  gap = @gap() else return :unknown
  if gap >= uneven_from { :tail_worse } else if gap <= -uneven_from { :head_worse } else { :even }
}

fn pooled_shortfall(accounts: [Account], reach: Reach) -> Percent? {
  var pool = Tally {}
  for account in accounts {
    if account.reach == reach and account.status().is_ranked { pool = pool.plus(account.tally) }
  }

  shortfall_percent(pool)
}

// The canal whose tail is furthest behind its head comes first.
pub fn Ledger.canals(self) -> List<Canal> {
  var canals = List<Canal>()
  for name, accounts in @accounts.group_by(account => account.canal) {
    canals.push(Canal {
      name,
      head: pooled_shortfall(accounts, :head),
      tail: pooled_shortfall(accounts, :tail),
    })
  }

  canals.sort_by(canal => if canal.gap() is some(gap) { (false, -gap.units) } else { (true, 0) })
  canals
}
