// The street outside the shop. Riders come on foot, wait their turn, and leave on a bicycle.
import shading { random }
import ../rules/factory { Factory, has_only_new_riders, longest_queue }
import ./clock { ticks_per_minute }
import ./plan { world_size }

// Demand is in riders a minute.
pub const usual_demand = 10
pub const highest_demand = 20
pub type Demand = Int where 0 <= it <= highest_demand

pub const door_x: F32 = 143
const queue_spacing: F32 = 3.6

// People appear and vanish this far beyond the sides of the world.
pub const offstage: F32 = 10

// Speeds are in units a tick.
const walking_speed: F32 = 0.17
const cycling_speed: F32 = 0.24

// `waited` is the ticks since joining the queue.
pub data Walker { id: Int, x: F32, is_moving: Bool = true, waited: Size = 0 }

// `serial` is that of the bicycle.
pub data Cyclist { id: Int, serial: Int, x: F32 = door_x, speed: F32 = 0 }

pub type Street {
  pub demand: Demand = usual_demand,
  pub readonly coming: List<Walker> = [],
  pub readonly queue: List<Walker> = [],    // One for each of the factory's riders.
  pub readonly leaving: List<Walker> = [],  // Those who found the queue full.
  pub readonly cyclists: List<Cyclist> = [],
  pub readonly turned_away: Int = 0,
  pub readonly ended_wait: Size? = none,  // That of the rider who was served in this tick.
  arrivals: Int = 0,
  due: F32 = 0,
}

// Of all who have come, those who aren't on their way, waiting or turned away.
pub spec fn ridden_off(street: Street) -> Int {
  street.arrivals - street.coming.size - street.queue.size - street.turned_away
}

pub fn Street.new() -> Street { Street {} }

// Call this after each of the factory's ticks.
pub fn Street.tick(edit self, edit factory: Factory) {
  proved require @queue.size == factory.riders
    or @queue.size == factory.riders + 1 and factory.sold > 0
  claim @queue.size == factory.riders and has_only_new_riders(factory, old factory)
  claim ridden_off(self) == ridden_off(old self) + old @queue.size - old factory.riders
  claim @ended_wait
    == if old @queue.size > old factory.riders { some((old @queue)[0].waited) } else { none }

  // Nobody is turned away while there's room.
  claim @turned_away == old @turned_away
    or @turned_away == old @turned_away + 1 and old factory.riders == longest_queue

  @ended_wait = none
  @hand_over_bicycle(factory)
  @send_next_rider()
  @join_queue(edit factory)
  for place, edit walker in @queue {
    walker.walk_to(queue_x(place))
    walker.waited += 1
  }

  for edit walker in @leaving { walker.x += walking_speed }
  for edit cyclist in @cyclists {
    cyclist.speed = min(cyclist.speed + 0.004, cycling_speed * (1 + random(cyclist.id) * 0.3))
    cyclist.x -= cyclist.speed
  }

  @leaving.retain(walker => walker.x < world_size.x + offstage)
  @cyclists.retain(cyclist => cyclist.x > -offstage)
}

fn queue_x(place: Int) -> F32 { door_x + F32(place) * queue_spacing }

fn Walker.walk_to(edit self, x: F32) {
  @is_moving = @x > x
  if @is_moving { @x = max(@x - walking_speed, x) }
}

fn Street.hand_over_bicycle(edit self, factory: Factory) {
  // Whoever has waited longest rides off, on the very bicycle that was sold.
  claim if old @queue.size > factory.riders and factory.sold > 0 {
    @queue.map(walker => walker.id) == (old @queue)[1..].map(walker => walker.id)
      and @cyclists.size == old @cyclists.size + 1
      and @cyclists.last()?.id == (old @queue)[0].id
      and @cyclists.last()?.serial == factory.last_sale?.serial
  } else {
    identical(self, old self)
  }

  if @queue.size > factory.riders and factory.last_sale is some(sale) {
    rider = @queue.remove(0)
    @cyclists.push(Cyclist { id: rider.id, serial: sale.serial })
    @ended_wait = rider.waited
  }
}

// Riders come at uneven gaps, which average out to the demand.
fn Street.send_next_rider(edit self) {
  @due += F32(@demand) / F32(ticks_per_minute)
  gap = 0.5 + random(@arrivals)
  if @due < gap { return }
  @due -= gap
  @coming.push(Walker { id: @arrivals, x: world_size.x + offstage })
  @arrivals += 1
}

fn Street.join_queue(edit self, edit factory: Factory) {
  tail = queue_x(@queue.size)
  for edit walker in @coming { walker.walk_to(tail) }
  if @coming.is_empty() or @coming[0].x > tail { return }

  walker = @coming.remove(0)
  if factory.admit_rider() {
    @queue.push(walker)
  } else {
    @leaving.push(Walker { ..walker, is_moving: true })
    @turned_away += 1
  }
}
