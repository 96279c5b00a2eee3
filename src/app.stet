// The state of the whole game, and what each command does to it.
import random { Rng }
import ./chart { Chart }
import ./day { Day, Delivery }
import ./dispatch { Situation }
import ./grid { Direction }
import ./handling { Obstacle }
import ./job { Job }
import ./outlook { Outlook, bike_in }
import ./pile { Pile, Side }
import ./schedule
import ./streets
import ./ways { Way }

// `next_job` follows the next job or, while packing, turns to the next job's cargo on the ground.
pub type Command = arrow(Direction) | go | act | lift | next_job | leave | yes | no | help | quit

pub type Question = tip(Direction) | give_up | quit

// What the last command did, where the rest of the screen doesn't make that plain.
pub type Notice =
  | blocked(Obstacle)
  | delivered(Delivery, lifted: Size)
  | spilled(broken: List<Job>)
  | nothing_here
  | nothing_to_lift
  | following_nothing
  | no_way(Job)
  | way_not_mapped(Job)
  | already_there(Job)

pub type Phase = riding | packing | evening

pub type App {
  pub readonly seed: u32,
  pub readonly day: Day,
  // What each earlier day paid.
  pub readonly past_earnings: List<Int> = [],
  pub readonly question: Question? = none,
  pub readonly notice: Notice? = none,
  // A waiting job that someone else took during the last command, if the rider is to be told.
  pub readonly withdrawn: Job? = none,
  pub readonly shows_help: Bool = false,
  pub readonly has_quit: Bool = false,
  // The job whose way is shown, which is always an open one.
  pub readonly followed: Job? = none,
  chosen_side: Side? = none,
  rng: Rng,
}

pub fn App.new(seed: u32) -> App {
  var rng = random.new(seed)
  var game = App { seed, day: Day.new(streets.lay_out(edit rng), Chart.new(), streets.depot), rng }
  game.fill_board()
  game
}

// The day ends at closing time, or sooner if there's no more work.
pub fn App.phase(self) -> Phase {
  claim (result is :evening)
    == (@day.clock >= 18 * 60
      or (@day.offers.is_empty() and @day.ground.is_empty() and @day.load.items.is_empty()))

  // **Fares.** The day never ends on a job that's still on time.
  claim if result is :evening {
    @day.offers.all(offer => offer.due < @day.clock)
      and @day.ground.all(loose => loose.job.due < @day.clock)
      and @day.load.items.all(item => item.job.due < @day.clock)
  }

  if not @day.has_work() or @day.clock >= schedule.closing { return :evening }
  if @day.ground.is_empty() { :riding } else { :packing }
}

// The side that the next loose item would be strapped to.
pub fn App.side(self) -> Side { @chosen_side else @day.ground[0].side }

// While an item is being strapped on, the screen shows the load as it would be.
pub fn App.shown_load(self) -> Pile {
  if @phase() is :packing { @day.load_with(@side()) } else { @day.load }
}

// The way to the followed job's next door. It's both what's drawn and what g rides.
pub fn App.followed_way(self) -> Way? {
  claim if result is some(way) {
    way.minutes == ways.riding_time(@day.chart.best_case(@day.city), bike_in(@day), way.moves)
  }

  claim if result is some(way) and way.is_mapped and follows_job_off_canal(self) {
    way.minutes == ways.riding_time(@day.city, bike_in(@day), way.moves)
  }

  job = try @followed
  proof outlook.mapped_ways_take_their_time(@day, @shown_load(), job)
  Outlook.new(@day, @shown_load()).way_for(job)
}

spec fn follows_job_off_canal(game: App) -> Bool {
  game.followed is some(job) and outlook.has_doors_off_canal(game.day.city, job)
}

spec fn can_steer(game: App) -> Bool {
  game.phase() is :riding and not game.shows_help and game.question is none | some(:tip(_))
}

// Whether the game is in that phase, with no page or question to take the next key.
spec fn is_free_in(game: App, phase: Phase) -> Bool {
  game.phase() == phase and not game.shows_help and game.question is none
}

spec fn is_open(today: Day, job: Job) -> Bool {
  today.offers.has(job)
    or today.ground.any(loose => loose.job == job)
    or today.load.items.any(item => item.job == job)
}

pub fn App.handle(edit self, command: Command) {
  // **No surprise spills.** The bike tips only at a yes to a warning, and a warning only lasts
  // until the next command.
  claim if @day.spills > old @day.spills {
    command is :yes and old @question is some(:tip(direction)) and @day.heading == direction
  }

  claim if @question is some(:tip(direction)) {
    command == :arrow(direction) and @day.verdict(direction) is :tips
  }

  // No page covers the warning.
  claim if @question is some(:tip(_)) { @phase() is :riding and not @shows_help }

  // **Fit** and **Corners.** On the road, an arrow does just what the verdict says. Nothing else
  // but g moves the bike, until the next day.
  claim if command is :arrow(direction) and can_steer(old self) {
    match (old @day).verdict(direction) {
      :clear => @day.spot == (old @day).spot.next(direction) and @day.heading == direction
      :tips => identical(@day, old @day) and @question == :tip(direction)
      :blocked(_) => identical(@day, old @day) and @question is none
    }
  }

  claim if @day.spot != old @day.spot and @past_earnings == old @past_earnings {
    (command is :arrow(_) and can_steer(old self))
      or (command is :go and is_free_in(old self, :riding))
  }

  // **Fares.** What's been paid stays paid, and a day's total goes on record as the next begins.
  claim if @past_earnings != old @past_earnings {
    command is :yes
      and (old self).phase() is :evening
      and @past_earnings == old @past_earnings + [(old @day).earnings()]
      and @day.deliveries.is_empty()
  } else if @day.deliveries != old @day.deliveries {
    command is :act
      and @day.deliveries.last() is some(delivery)
      and @day.deliveries == old @day.deliveries + [delivery]
      and delivery.job.to == old @day.spot
  }

  // Cargo that's been brought to its address is always taken, however late.
  claim if command is :act and is_free_in(old self, :riding) {
    (@day.deliveries.size == old @day.deliveries.size + 1)
      == (old @day).load.items.any(item => item.job.to == old @day.spot)
  }

  // A waiting job can always be picked up, and strapped to the chosen side if it fits there.
  claim if command is :act
      and is_free_in(old self, :riding)
      and @day.deliveries == old @day.deliveries {
    (@day.ground.size == 1) == (old @day).offers.any(offer => offer.from == old @day.spot)
  }

  claim if command is :act and is_free_in(old self, :packing) {
    if handling.fits((old self).shown_load(), @day.city.at(@day.spot)) {
      @day.load == (old self).shown_load()
    } else {
      identical(@day, old @day)
    }
  }

  // **Digging.** Repacking lifts one item at a time, and charges for just that one.
  claim if command is :lift and @day != old @day {
    @day.load.items.size == (old @day).load.items.size - 1 and @day.clock == old @day.clock + 10
  }

  // No cargo is lost without a yes to a question about it, and then only what that question named.
  // Otherwise an offer can only lapse.
  claim match old @question {
    some(:give_up) if command is :yes => every job in @day.lost {
      (old @day).lost.has(job) or job == (old @day).ground[0].job
    }
    some(:tip(_)) if command is :yes => day.only_breaks(old @day, @day)
    // An offer can be both phoned in and withdrawn during one long ride.
    none if command is :go and is_free_in(old self, :riding) => only_rode(old self, self)
    else => day.only_lapses(old @day, @day)
  }

  // **Bridges.** An arrow takes 8 more minutes just when it rides onto one.
  claim if command is :arrow(direction)
      and can_steer(old self)
      and (old @day).verdict(direction) is :clear {
    @day.clock == old @day.clock + ways.move_time(@day.city, bike_in(old @day), direction)
  }

  // g rides just when the drawn way is mapped, and then takes what its moves cost in the real city,
  // unless the job or the day ends first. With no door in the canal's column, that's the time that
  // was worked out for it. At any other time it leaves the day alone.
  claim if command is :go {
    if is_free_in(old self, :riding) and (old self).followed_way() is some(way) and way.is_mapped {
      if @followed is not none and @phase() is not :evening {
        @day.clock == old @day.clock + ways.riding_time(@day.city, bike_in(old @day), way.moves)
          and (@day.clock == old @day.clock + way.minutes or not follows_job_off_canal(old self))
      }
    } else {
      identical(@day, old @day) and @followed == old @followed
    }
  }

  // **No silent withdrawals.** Whatever the command, a waiting job that's followed stays open or
  // the rider is told, and no page or question comes up to hide that.
  claim if old @followed is some(job)
      and (old @day).offers.has(job)
      and (old self).phase() is not :evening {
    is_open(@day, job)
      or (@withdrawn == job and @question is none and (old @shows_help or not @shows_help))
  }

  // Following a job takes no time.
  claim if command is :next_job and is_free_in(old self, :riding) { identical(@day, old @day) }

  // The question about giving up a job comes up only when the rider tries to leave its cargo.
  claim if @question is some(:give_up) { command is :leave | :no }

  // **Quitting.** At any time of day, it takes a yes to the question, and that's enough.
  claim @has_quit == (old @has_quit or (command is :yes and old @question is some(:quit)))

  // Only the quit command asks, the help never covers the question, and any command answers it.
  claim (@question is some(:quit)) == (command is :quit and old @question is none)
  claim if @question is some(:quit) { not @shows_help }

  // Neither asking nor answering touches the map, the fares or the day.
  claim if command is :quit or old @question is some(:quit) {
    identical(self, App {
      ..old self,
      question: @question,
      notice: none,
      withdrawn: none,
      shows_help: @shows_help,
      has_quit: @has_quit,
    })
  }

  claim if old @question is some(:quit) { @question is none and @shows_help == old @shows_help }

  // At the results, a yes starts the next day, and commands for riding or packing do nothing.
  claim if is_free_in(old self, :evening) {
    match command {
      :yes => @past_earnings.size == old @past_earnings.size + 1
      :help | :quit => true
      else => identical(self, App { ..old self, notice: none, withdrawn: none })
    }
  }

  // g does nothing while packing, so it's treated as a key that the game doesn't use. It mustn't
  // wipe out the news of a delivery, a spill or a withdrawal.
  if command is :go and @phase() is :packing and @question is none and not @shows_help { return }

  @notice = none
  @withdrawn = none

  // The followed job is watched from here, so that no command has to look out for it.
  awaited = @awaited_job()
  @carry_out(command)
  if awaited is some(job) and not @day.open_jobs().has(job) { @withdrawn = job }
}

// The followed job, if it's waiting to be picked up today.
fn App.awaited_job(self) -> Job? {
  job = try @followed
  if @day.offers.has(job) and @phase() is not :evening { job } else { none }
}

fn App.carry_out(edit self, command: Command) {
  if @question.take() is some(asked) {
    if command is :yes { return @agree_to(asked) }

    // Anything else is a no, but a rider who's been warned can just steer another way.
    if not (asked is :tip(_) and command is :arrow(_)) { return }
  }

  if @shows_help or command is :help {
    @shows_help = not @shows_help
    if command is not :quit { return }
  }

  match @phase() {
    _ if command is :quit => @question = :quit
    :riding => @handle_riding(command)
    :packing => @handle_packing(command)
    :evening => @handle_evening(command)
  }
}

fn App.agree_to(edit self, question: Question) {
  match question {
    :tip(direction) => @notice = :spilled(@day.tip_over(direction))
    :give_up => @leave_loose()
    :quit => {
      @has_quit = true
      return
    }
  }

  @fill_board()
}

fn App.handle_riding(edit self, command: Command) {
  match command {
    :arrow(direction) => @ride(direction)
    :go => @go()
    :act => @use_door()
    :lift => @lift()
    :next_job => @follow_next()
    :leave | :yes | :no | :help | :quit => {}
  }
}

fn App.handle_packing(edit self, command: Command) {
  match command {
    :arrow(:west) => @chosen_side = :left
    :arrow(:north) => @chosen_side = :top
    :arrow(:east) => @chosen_side = :right
    :act => @strap()
    :lift | :arrow(:south) => @lift()
    :next_job => {
      @day.skip_loose()
      @chosen_side = none
    }
    :leave | :no => if @day.can_hand_back() { @leave_loose() } else { @question = :give_up }
    :go | :yes | :help | :quit => {}
  }
}

// Space doesn't start the next day, so that a hurried last delivery can't skip the results.
fn App.handle_evening(edit self, command: Command) {
  if command is :yes {
    @past_earnings.push(@day.earnings())
    @day = Day.new(@day.city, @day.chart, streets.depot)
    @chosen_side = none
    @followed = none
    @fill_board()
  }
}

fn App.ride(edit self, direction: Direction) {
  lost_before = @day.lost.size
  match @day.ride(direction) {
    :blocked(obstacle) => @notice = :blocked(obstacle)
    :tips => @question = :tip(direction)
    :clear => {
      // Only a move names a job that isn't followed. If the followed one has gone too, `handle`
      // names that instead.
      if @day.lost.get(lost_before) is some(job) { @withdrawn = job }
      @fill_board()
    }
  }
}

fn App.go(edit self) {
  job = @followed else {
    @notice = :following_nothing
    return
  }

  match @followed_way() {
    none => @notice = :no_way(job)
    some(way) if way.moves.is_empty() => @notice = :already_there(job)
    some(way) if not way.is_mapped => @notice = :way_not_mapped(job)
    some(way) => @ride_along(way.moves)
  }
}

// Whether nothing has happened but riding, and offers coming and going in the meantime.
spec fn only_rode(before: App, after: App) -> Bool {
  identical(after, App {
    ..before,
    day: after.day,
    notice: after.notice,
    withdrawn: after.withdrawn,
    followed: after.followed,
    rng: after.rng,
  })
    and (after.followed is none or after.followed == before.followed)
    and after.day.load == before.day.load
    and after.day.ground == before.day.ground
    and after.day.deliveries == before.day.deliveries
    and after.day.spills == before.day.spills
    and every job in after.day.lost { before.day.lost.has(job) or job.due < after.day.clock }
}

// **The same ride.** Each move is made just as an arrow makes it.
fn App.ride_along(edit self, moves: [Direction]) {
  claim only_rode(old self, self)
  claim if @followed is not none and @phase() is not :evening {
    @day.clock == old @day.clock + ways.riding_time(@day.city, bike_in(old @day), moves)
  }

  for done, move in moves {
    invariant only_rode(old self, self) and @followed == old @followed
    invariant @day.clock + ways.riding_time(@day.city, bike_in(@day), moves[done..])
      == old @day.clock + ways.riding_time(@day.city, bike_in(old @day), moves)

    if @day.verdict(move) is not :clear { panic("a mapped way is never refused or flagged") }
    @ride(move)
    if @followed is none or @phase() is :evening { return }
  }
}

fn App.follow_next(edit self) {
  @followed = @day.open_jobs().first_where(job => {
    @followed is not some(current) or Int(job.tag) > Int(current.tag)
  })
}

fn App.use_door(edit self) {
  if @day.wanted_here() is not none {
    delivery = @day.deliver()
    @notice = :delivered(delivery, @day.ground.size)
    @fill_board()
  } else if @day.offer_here() is not none {
    @day.pick_up()
  } else {
    @notice = :nothing_here
  }
}

fn App.lift(edit self) {
  if @day.load.items.is_empty() {
    @notice = :nothing_to_lift
    return
  }

  @day.lift_newest()
  @chosen_side = none
  @fill_board()
}

fn App.strap(edit self) {
  @day.strap(@side()) catch obstacle {
    @notice = :blocked(obstacle)
    return
  }

  @chosen_side = none
}

fn App.leave_loose(edit self) {
  @day.leave_loose()
  @chosen_side = none
  @fill_board()
}

fn App.fill_board(edit self) {
  claim identical(self, App { ..old self, day: @day, followed: @followed, rng: @rng })
  claim @day.spills == old @day.spills and @day.deliveries == old @day.deliveries
  claim @day.spot == old @day.spot and @day.heading == old @day.heading
  claim @day.clock == old @day.clock and @day.lost == old @day.lost
  claim @day.load == old @day.load and @day.ground == old @day.ground
  claim @followed is none or @followed == old @followed
  claim if @followed is some(job) { is_open(@day, job) }

  // **Fair work.** A new job is judged from where the rider really is, and when.
  claim every offer in @day.offers {
    (old @day).offers.has(offer) or dispatch.can_be_done(@day.city, @day.spot, @day.clock, offer)
  }

  // This comes first, since a new job could be just like the one that's ended.
  if @followed is some(job) and not @day.open_jobs().has(job) { @followed = none }

  loop {
    open = @day.open_jobs()
    situation = Situation { rider: @day.spot, now: @day.clock, open, waiting: @day.offers }
    job = dispatch.next_job(edit @rng, @day.city, situation) else return
    @day.post(job)
  }
}
