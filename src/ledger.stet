// Ranks districts by their shortfall, and compares each canal's head with its tail.
import ./districts { PlacedDistrict, Reach }
import ./grid { Frame }
import ./statuses { Percent, Status, rank_key, seen_share, shortfall_percent }
import ./tally { Tally }
import ./volumes { Liters, Rounded }

// A canal is uneven if its head's and tail's shortfalls are this many points apart.
const uneven_from: Percent = 10.0

// All that's known of a district once the map has been made.
pub data TalliedDistrict { placed: PlacedDistrict, tally: Tally }

// `seen` is the land that was seen, as a share of the district's pixels that aren't open water.
// `position` is the district's in its file.
pub data Account {
  position: Size,
  name: Text,
  canal: Text,
  reach: Reach,
  tally: Tally,
  seen: Percent,
  status: Status,
  used: Liters,
  short: Liters,
}

// The accounts are in order of rank, and the volumes' parts are in the same order.
pub type Ledger {
  pub readonly accounts: List<Account>,
  pub readonly used: Rounded,
  pub readonly short: Rounded,
}
  claim @used.parts.size == @accounts.size and @short.parts.size == @accounts.size

  // Each volume is that of the account beside it, to within a cubic meter.
  claim every i, account in @accounts {
    -1000 < 1000 * @used.parts[i] - account.used < 1000
      and -1000 < 1000 * @short.parts[i] - account.short < 1000
  }

  // Each total is the nearest cubic meter to the sum of the accounts' liters.
  claim -500 < 1000 * @used.total - @accounts.sum(account => account.used) <= 500
  claim -500 < 1000 * @short.total - @accounts.sum(account => account.short) <= 500

// A micrometer on a square meter is a milliliter.
fn liters(micrometers: Int, frame: Frame) -> Liters {
  claim if 0 <= micrometers <= 1_000_000_000_000_000 and 0.01 <= frame.cell_size <= 1e8 {
    (1000.0 * F64(result) - F64(micrometers) * frame.cell_size * frame.cell_size).abs()
      <= 501.0 + 1e-11 * F64(result)
  }

  (F64(micrometers) * frame.cell_area() / 1000.0).round().to_int(0)
    else panic("a grid that fits on the Earth holds fewer liters than an Int")
}

fn account_of(tallied: TalliedDistrict, position: Size, frame: Frame) -> Account {
  spec known = tallied.placed
  claim (result.name, result.canal, result.reach)
      == (known.district.name, known.district.canal, known.district.reach)
    and result.position == position
    and result.tally == tallied.tally
    and result.seen == seen_share(tallied.tally, known.beyond.counted())
    and result.status == statuses.of_district(tallied.tally, known.held, result.seen)
    and result.used == liters(tallied.tally.used, frame)
    and result.short == liters(tallied.tally.short, frame)

  (placed, tally) = (tallied.placed, tallied.tally)
  seen = seen_share(tally, placed.beyond.counted())
  Account {
    position,
    name: placed.district.name,
    canal: placed.district.canal,
    reach: placed.district.reach,
    tally,
    seen,
    status: statuses.of_district(tally, placed.held, seen),
    used: liters(tally.used, frame),
    short: liters(tally.short, frame),
  }
}

// In the file's order.
fn accounts_of(all: [TalliedDistrict], frame: Frame) -> List<Account> {
  claim result.size == all.size
  claim every i, account in result { account == account_of(all[i], i, frame) }

  List.filled_by(all.size, position => account_of(all[position], position, frame))
}

pub fn Ledger.of(all: [TalliedDistrict], frame: Frame) -> Ledger {
  // Ranking only reorders the districts, each with its own tally.
  claim is_permutation(result.accounts, accounts_of(all, frame))

  var accounts = accounts_of(all, frame)
  accounts.sort_by(account => rank_key(account.status, account.tally))
  used = volumes.round_together(accounts.map(account => account.used))
  short = volumes.round_together(accounts.map(account => account.short))
  Ledger { accounts, used, short }
}

// The shortfalls of a canal's ranked head districts together, and of its ranked tail districts.
pub data Canal { name: Text, head: Percent?, tail: Percent? }

pub table Evenness | label: Str {
  tail_worse       | "tail is worse off"
  head_worse       | "head is worse off"
  even             | "even"
  unknown          | "can't compare"
}

pub fn Canal.gap(self) -> Percent? { (try @tail) - (try @head) }

pub fn Canal.evenness(self) -> Evenness {
  gap = @gap() else return :unknown
  if gap >= uneven_from { :tail_worse } else if gap <= -uneven_from { :head_worse } else { :even }
}

fn pooled_shortfall(accounts: [Account], reach: Reach) -> Percent? {
  var pool = Tally {}
  for account in accounts {
    if account.reach == reach and account.status.is_ranked { pool = pool.plus(account.tally) }
  }

  shortfall_percent(pool)
}

// The canal whose tail is furthest behind its head comes first.
pub fn Ledger.canals(self) -> List<Canal> {
  var canals = List<Canal>()
  for name, accounts in @accounts.group_by(account => account.canal) {
    canals.push(Canal {
      name,
      head: pooled_shortfall(accounts, :head),
      tail: pooled_shortfall(accounts, :tail),
    })
  }

  canals.sort_by(canal => if canal.gap() is some(gap) { (false, -gap.units) } else { (true, 0) })
  canals
}
