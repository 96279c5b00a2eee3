// The state of the whole game, and what each command does to it.
import random { Rng }
import ./chart { Chart }
import ./day { Day, Delivery }
import ./dispatch { Situation }
import ./grid { Direction }
import ./handling { Obstacle }
import ./job { Job }
import ./outlook { Outlook, bike_in }
import ./pile { Pile, Side }
import ./schedule
import ./streets
import ./ways { Way }

part proofs/app

// `next_job` follows the next job or, while packing, turns to the next job's cargo on the ground.
pub type Command = arrow(Direction) | go | act | lift | next_job | leave | yes | no | help | quit

pub type Question = tip(Direction) | give_up | quit

// What the last command did, where the rest of the screen doesn't make that plain.
pub type Notice =
  | blocked(Obstacle)
  | delivered(Delivery, lifted: Size)
  | spilled(broken: List<Job>)
  | nothing_here
  | nothing_to_lift
  | following_nothing
  | no_way(Job)
  | way_not_mapped(Job)
  | already_there(Job)

pub type Phase = riding | packing | evening

pub type App {
  pub readonly seed: u32,
  pub readonly day: Day,
  // What each earlier day paid.
  pub readonly past_earnings: List<Int> = [],
  pub readonly question: Question? = none,
  pub readonly notice: Notice? = none,
  // A waiting job that someone else took during the last command, if the rider is to be told.
  pub readonly withdrawn: Job? = none,
  pub readonly shows_help: Bool = false,
  pub readonly has_quit: Bool = false,
  // The job whose way is shown, which is always an open one.
  pub readonly followed: Job? = none,
  chosen_side: Side? = none,
  rng: Rng,
}

pub fn App.new(seed: u32) -> App {
  var rng = random.new(seed)
  var game = App { seed, day: Day.new(streets.lay_out(edit rng), Chart.new(), streets.depot), rng }
  game.fill_board()
  game
}

// The day ends at closing time, or sooner if there's no more work.
pub fn App.phase(self) -> Phase {
  claim (result is :evening)
    == (@day.clock >= 18 * 60
      or (@day.offers.is_empty() and @day.ground.is_empty() and @day.load.items.is_empty()))

  // **Fares.** The day never ends on a job that's still on time.
  claim if result is :evening {
    @day.offers.all(offer => offer.due < @day.clock)
      and @day.ground.all(loose => loose.job.due < @day.clock)
      and @day.load.items.all(item => item.job.due < @day.clock)
  }

  if not @day.has_work() or @day.clock >= schedule.closing { return :evening }
  if @day.ground.is_empty() { :riding } else { :packing }
}

// The side that the next loose item would be strapped to.
pub fn App.side(self) -> Side { @chosen_side else @day.ground[0].side }

// While an item is being strapped on, the screen shows the load as it would be.
pub fn App.shown_load(self) -> Pile {
  if @phase() is :packing { @day.load_with(@side()) } else { @day.load }
}

// The way to the followed job's next door. It's both what's drawn and what g rides.
pub fn App.followed_way(self) -> Way? {
  claim if result is some(way) {
    way.minutes == ways.riding_time(@day.chart.best_case(@day.city), bike_in(@day), way.moves)
  }

  claim if result is some(way) and way.is_mapped and follows_job_off_canal(self) {
    way.minutes == ways.riding_time(@day.city, bike_in(@day), way.moves)
  }

  job = try @followed
  proof outlook.mapped_ways_take_their_time(@day, @shown_load(), job)
  Outlook.new(@day, @shown_load()).way_for(job)
}

spec fn follows_job_off_canal(game: App) -> Bool {
  game.followed is some(job) and outlook.has_doors_off_canal(game.day.city, job)
}

spec fn is_open(today: Day, job: Job) -> Bool {
  today.offers.has(job)
    or today.ground.any(loose => loose.job == job)
    or today.load.items.any(item => item.job == job)
}

// What each of these claims says is in src/proofs/app.stet.
pub fn App.handle(edit self, command: Command) {
  // **No surprise spills**
  claim tips_only_at_a_yes(old self, command, self)
  claim warns_only_of_this_move(command, self)
  claim nothing_covers_a_warning(self)

  // Riding: **Fit**, **Corners** and **Bridges**
  claim arrow_obeys_the_verdict(old self, command, self)
  claim arrow_takes_its_time(old self, command, self)
  claim moves_only_by_arrow_or_g(old self, command, self)

  // Following a job, and **The same ride** with g
  claim following_takes_no_time(old self, command, self)
  claim g_rides_just_a_mapped_way(old self, command, self)
  claim g_only_rides(old self, command, self)

  // Packing: **Fit** and **Digging**
  claim picks_up_just_at_the_door(old self, command, self)
  claim straps_on_just_what_fits(old self, command, self)
  claim lifts_one_item(old self, command, self)

  // **Fares**
  claim keeps_what_was_paid(old self, command, self)
  claim delivers_just_at_the_address(old self, command, self)

  // Losing cargo
  claim loses_cargo_only_at_a_yes(old self, command, self)
  claim asks_to_give_up_only_on_leaving(command, self)

  // **No silent withdrawals**
  claim tells_of_a_withdrawal(old self, self)

  // **Quitting**
  claim quits_just_at_a_yes(old self, command, self)
  claim only_q_asks_to_quit(old self, command, self)
  claim help_never_covers_quitting(self)
  claim any_command_answers_quitting(old self, self)
  claim asking_to_quit_changes_nothing(old self, command, self)

  // The results
  claim only_a_yes_leaves_the_results(old self, command, self)

  // g does nothing while packing, so it's treated as a key that the game doesn't use. It mustn't
  // wipe out the news of a delivery, a spill or a withdrawal.
  if command is :go and @phase() is :packing and @question is none and not @shows_help { return }

  @notice = none
  @withdrawn = none

  // The followed job is watched from here, so that no command has to look out for it.
  awaited = @awaited_job()
  @carry_out(command)
  if awaited is some(job) and not @day.open_jobs().has(job) { @withdrawn = job }
}

// The followed job, if it's waiting to be picked up today.
fn App.awaited_job(self) -> Job? {
  job = try @followed
  if @day.offers.has(job) and @phase() is not :evening { job } else { none }
}

fn App.carry_out(edit self, command: Command) {
  if @question.take() is some(asked) {
    if command is :yes { return @agree_to(asked) }

    // Anything else is a no, but a rider who's been warned can just steer another way.
    if not (asked is :tip(_) and command is :arrow(_)) { return }
  }

  if @shows_help or command is :help {
    @shows_help = not @shows_help
    if command is not :quit { return }
  }

  match @phase() {
    _ if command is :quit => @question = :quit
    :riding => @handle_riding(command)
    :packing => @handle_packing(command)
    :evening => @handle_evening(command)
  }
}

fn App.agree_to(edit self, question: Question) {
  match question {
    :tip(direction) => @notice = :spilled(@day.tip_over(direction))
    :give_up => @leave_loose()
    :quit => {
      @has_quit = true
      return
    }
  }

  @fill_board()
}

fn App.handle_riding(edit self, command: Command) {
  match command {
    :arrow(direction) => @ride(direction)
    :go => @go()
    :act => @use_door()
    :lift => @lift()
    :next_job => @follow_next()
    :leave | :yes | :no | :help | :quit => {}
  }
}

fn App.handle_packing(edit self, command: Command) {
  match command {
    :arrow(:west) => @chosen_side = :left
    :arrow(:north) => @chosen_side = :top
    :arrow(:east) => @chosen_side = :right
    :act => @strap()
    :lift | :arrow(:south) => @lift()
    :next_job => {
      @day.skip_loose()
      @chosen_side = none
    }
    :leave | :no => if @day.can_hand_back() { @leave_loose() } else { @question = :give_up }
    :go | :yes | :help | :quit => {}
  }
}

// Space doesn't start the next day, so that a hurried last delivery can't skip the results.
fn App.handle_evening(edit self, command: Command) {
  if command is :yes {
    @past_earnings.push(@day.earnings())
    @day = Day.new(@day.city, @day.chart, streets.depot)
    @chosen_side = none
    @followed = none
    @fill_board()
  }
}

fn App.ride(edit self, direction: Direction) {
  lost_before = @day.lost.size
  match @day.ride(direction) {
    :blocked(obstacle) => @notice = :blocked(obstacle)
    :tips => @question = :tip(direction)
    :clear => {
      // Only a move names a job that isn't followed. If the followed one has gone too, `handle`
      // names that instead.
      if @day.lost.get(lost_before) is some(job) { @withdrawn = job }
      @fill_board()
    }
  }
}

fn App.go(edit self) {
  job = @followed else {
    @notice = :following_nothing
    return
  }

  match @followed_way() {
    none => @notice = :no_way(job)
    some(way) if way.moves.is_empty() => @notice = :already_there(job)
    some(way) if not way.is_mapped => @notice = :way_not_mapped(job)
    some(way) => @ride_along(way.moves)
  }
}

// Whether nothing has happened but riding, and offers coming and going in the meantime.
spec fn only_rode(before: App, after: App) -> Bool {
  identical(after, App {
    ..before,
    day: after.day,
    notice: after.notice,
    withdrawn: after.withdrawn,
    followed: after.followed,
    rng: after.rng,
  })
    and (after.followed is none or after.followed == before.followed)
    and after.day.load == before.day.load
    and after.day.ground == before.day.ground
    and after.day.deliveries == before.day.deliveries
    and after.day.spills == before.day.spills
    and loses_only_overdue(before.day, after.day)
}

// This allows for an offer that's both phoned in and withdrawn during one long ride.
spec fn loses_only_overdue(before: Day, after: Day) -> Bool {
  every job in after.lost { before.lost.has(job) or job.due < after.clock }
}

// **The same ride.** Each move is made just as an arrow makes it.
fn App.ride_along(edit self, moves: [Direction]) {
  claim only_rode(old self, self)
  claim if @followed is not none and @phase() is not :evening {
    @day.clock == old @day.clock + ways.riding_time(@day.city, bike_in(old @day), moves)
  }

  for done, move in moves {
    invariant only_rode(old self, self) and @followed == old @followed
    invariant @day.clock + ways.riding_time(@day.city, bike_in(@day), moves[done..])
      == old @day.clock + ways.riding_time(@day.city, bike_in(old @day), moves)

    if @day.verdict(move) is not :clear { panic("a mapped way is never refused or flagged") }
    @ride(move)
    if @followed is none or @phase() is :evening { return }
  }
}

fn App.follow_next(edit self) {
  @followed = @day.open_jobs().first_where(job => {
    @followed is not some(current) or Int(job.tag) > Int(current.tag)
  })
}

fn App.use_door(edit self) {
  if @day.wanted_here() is not none {
    delivery = @day.deliver()
    @notice = :delivered(delivery, @day.ground.size)
    @fill_board()
  } else if @day.offer_here() is not none {
    @day.pick_up()
  } else {
    @notice = :nothing_here
  }
}

fn App.lift(edit self) {
  if @day.load.items.is_empty() {
    @notice = :nothing_to_lift
    return
  }

  @day.lift_newest()
  @chosen_side = none
  @fill_board()
}

fn App.strap(edit self) {
  @day.strap(@side()) catch obstacle {
    @notice = :blocked(obstacle)
    return
  }

  @chosen_side = none
}

fn App.leave_loose(edit self) {
  @day.leave_loose()
  @chosen_side = none
  @fill_board()
}

fn App.fill_board(edit self) {
  claim identical(self, App { ..old self, day: @day, followed: @followed, rng: @rng })
  claim @day.spills == old @day.spills and @day.deliveries == old @day.deliveries
  claim @day.spot == old @day.spot and @day.heading == old @day.heading
  claim @day.clock == old @day.clock and @day.lost == old @day.lost
  claim @day.load == old @day.load and @day.ground == old @day.ground
  claim @followed is none or @followed == old @followed
  claim if @followed is some(job) { is_open(@day, job) }

  // **Fair work.** A new job is judged from where the rider really is, and when.
  claim every offer in @day.offers {
    (old @day).offers.has(offer) or dispatch.can_be_done(@day.city, @day.spot, @day.clock, offer)
  }

  // This comes first, since a new job could be just like the one that's ended.
  if @followed is some(job) and not @day.open_jobs().has(job) { @followed = none }

  loop {
    open = @day.open_jobs()
    situation = Situation { rider: @day.spot, now: @day.clock, open, waiting: @day.offers }
    job = dispatch.next_job(edit @rng, @day.city, situation) else return
    @day.post(job)
  }
}
