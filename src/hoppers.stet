// The furnaces' hoppers: how full each is, and how well it has been fed.
import ./plant { HopperPlan }
import ./waste { Load }

// Sums over the grabs that were fed, with each heat value weighted by its kilograms.
pub data FeedQuality {
  grabs: Int = 0,
  kg: Int = 0,
  on_target_kg: Int = 0,
  heat_sum: i128 = 0,
  heat_square_sum: i128 = 0,
}

pub fn FeedQuality.add(edit self, load: Load, is_on_target: Bool) {
  @grabs += 1
  @kg += load.kg
  if is_on_target { @on_target_kg += load.kg }
  @heat_sum += i128(load.kg) * load.heat
  @heat_square_sum += i128(load.kg) * load.heat * load.heat
}

pub fn FeedQuality.mean_heat(self) -> Int? {
  if @kg == 0 { return none }
  Int((@heat_sum + @kg / 2) / @kg)
}

// The standard deviation of the heat value, rounded down.
pub fn FeedQuality.heat_deviation(self) -> Int? {
  mean = i128(try @mean_heat())
  Int((@heat_square_sum - 2 * mean * @heat_sum + mean * mean * @kg) / @kg).isqrt()
}

// Rounded down, so that 100 means all of it.
pub fn FeedQuality.on_target_percent(self) -> Int? {
  if @kg == 0 { none } else { 100 * @on_target_kg / @kg }
}

// `level_kg` is the last reading plus what has been fed since. It's none until the first reading,
// and until then the hopper isn't fed, since it may be full.
pub data Hopper {
  plan: HopperPlan,
  level_kg: Size? = none,
  // When it was last read. If it hasn't been, this is the start or its last unlock.
  read_at: Int = 0,
  // Whether an alarm has been raised since then.
  is_silence_reported: Bool = false,
  low_s: Int = 0,
  empty_s: Int = 0,
  quality: FeedQuality = FeedQuality {},
}

pub fn Hopper.book_reading(edit self, kg: Size, now: Int) {
  @level_kg = kg
  @read_at = now
  @is_silence_reported = false
}

pub fn Hopper.forget_reading(edit self, now: Int) {
  @level_kg = none
  @read_at = now
  @is_silence_reported = false
}

pub fn Hopper.is_low(self) -> Bool { @level_kg is some(level) and level < @plan.min_kg }

pub fn Hopper.may_be_low(self) -> Bool { @level_kg is none or @is_low() }

pub fn Hopper.has_room(self, kg: Size) -> Bool {
  @level_kg is some(level) and kg <= @plan.max_kg - level
}

// A grab can come back heavier than the hopper holds. An empty one takes it anyway, since it will
// never have more room, and the crane may have nowhere else to put it.
pub fn Hopper.can_take(self, kg: Size) -> Bool { @has_room(kg) or @level_kg == 0 }

// Whether it's full enough to pass up waste that's off target: over a third of the way from its
// minimum to its maximum.
pub fn Hopper.can_wait(self) -> Bool {
  @level_kg is some(level) and 3 * (level - @plan.min_kg) > @plan.max_kg - @plan.min_kg
}

pub fn Hopper.pass_time(edit self, seconds: Int) {
  if @is_low() { @low_s += seconds }
  if @level_kg == 0 { @empty_s += seconds }
}

pub fn Hopper.fill(edit self, load: Load, is_on_target: Bool) {
  if @level_kg is some(level) { @level_kg = level + load.kg }
  @quality.add(load, is_on_target)
}
