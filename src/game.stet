// The whole game, and what the player can do to it. It knows nothing about the screen or the keys.
part game_claims

import ./bridge { Bridge, is_better }
import ./design { Bay, Change, Design, Half, is_buildable, mirror_image }
import ./gorges
import ./history { History, Way, leads }
import ./refusals { Refusal }
import ./statics { has_margin }
import ./trial { Fall, Trial }

pub type Game {
  pub readonly designs: List<Design>,     // one for each gorge
  pub readonly histories: List<History>,  // likewise
  pub readonly bests: List<Bridge?>,      // likewise
  pub readonly level: Size = 0,
  pub readonly cursor: Size = 0,           // the selected bay
  pub readonly notice: Notice? = none,     // why the last action did nothing
  pub readonly trial: Trial? = none,       // none while the scaffolding is up
  pub readonly is_new_best: Bool = false,  // whether the latest trial changed the best
  pub readonly last_fall: Fall? = none,    // in this gorge, to guide the next try
}
  // What's on trial is the design in this gorge.
  claim @level < @designs.size
  claim if @trial is some(current) { identical(current.design, @designs[@level]) }

  // Each design, and all that it can be taken back to, is for its own gorge, with its supplies.
  claim @designs.size == gorges.all.size and @histories.size == @designs.size
  claim every level, design in @designs {
    identical(design.gorge, gorges.all[level]) and @histories[level].is_for(design)
  }

  // So is each best.
  claim @bests.size == @designs.size
  claim every level, best in @bests {
    if best is some(kept) { identical(kept.design.gorge, gorges.all[level]) }
  }

  // A best is never lost. It's only replaced by a better design, which has just won its trial.
  claim every pub method {
    every level, before in old @bests {
      identical(@bests[level], before)
        or (level == @level
          and @trial?.phase is some(:standing)
          and @bests[level] is some(after)
          and identical(after.design, @designs[level])
          and if before is some(beaten) { is_better(after.design, after.margin, beaten) })
    }
  }

  // Rule 11. A game starts with no fall's marks, and nothing leaves them where they don't belong.
  claim every pub method {
    was_sound = old @trial is not none
      or old @last_fall is none
      or may_be_marked(old @designs[@level], old @bests[@level])
    if was_sound and @trial is none and @last_fall is not none {
      may_be_marked(@designs[@level], @bests[@level])
    }
  }

// Why an action did nothing.
pub type Notice = refused(Refusal) | nothing_to_do(NothingToDo)

pub table NothingToDo | message: Str {
  no_past             | "There's nothing to undo."
  no_future           | "There's nothing to redo."
  already_clear       | "There's nothing to clear."
  no_best             | "There's nothing to do: this gorge has no best bridge yet."
  already_best        | "There's nothing to do: this is your best bridge already."
  halves_match        | "There's nothing to do: the halves match already."
}

// What can be done to a design.
pub type Build = change(Change) | travel(Way) | clear | recall_best | mirror(from: Half)

pub type Action =
  | left
  | right
  | build(Build)
  | go_on  // pulls the scaffolding, or leaves a gorge that's been bridged
  | restore
  | previous_gorge
  | next_gorge

pub fn Game.new() -> Game {
  claim result.bests.all(best => best is none)

  Game.resume(gorges.all.map(site => Design.new(site)), List.filled(gorges.all.size, none), 0)
}

// With the scaffolding up, the first bay selected and nothing to undo.
pub fn Game.resume(take designs: List<Design>, take bests: List<Bridge?>, level: Size) -> Game {
  proved require level < designs.size
    and designs.size == gorges.all.size
    and bests.size == designs.size
  proved require every at, design in designs { identical(design.gorge, gorges.all[at]) }
  proved require every at, best in bests {
    if best is some(kept) { identical(kept.design.gorge, gorges.all[at]) }
  }

  claim result.last_fall is none

  Game { histories: List.filled(designs.size, History.new()), designs, bests, level }
}

pub fn Game.design(self) -> read Design { @designs[@level] }

pub fn Game.act(edit self, action: Action) {
  // game_claims.stet spells these out.
  spec before = old self
  spec was_up = before.trial is none
  claim keeps_other_gorges(before, self) and identical(@bests, before.bests)
  claim if action is not :build(_) or not was_up { builds_nothing(before, self) }

  // Building.
  claim if action is :build(:change(_)) { keeps_other_bays(before, self) }
  claim if action is :build(build) and build is not :travel(_) { is_one_step(before, self, build) }
  claim if action is :build(:travel(way)) and was_up { travels(before, self, way) }
  claim if action is :build(:clear) and was_up { clears(before, self) }
  claim if action is :build(:recall_best) and was_up { recalls_best(before, self) }
  claim if action is :build(:mirror(from)) and was_up { mirrors(before, self, from) }
  claim if action is :build(:mirror(from)) { keeps_copied_half(before, self, from) }

  // Choosing a bay and building both wait while the scaffolding is out.
  claim if action is :left | :right | :build(_) {
    if was_up {
      keeps_marks_while_it_may(before, self)
    } else {
      @trial is not none and keeps_place(before, self)
    }
  }

  // One key pulls the scaffolding, and one brings it back.
  claim if action is :go_on and was_up { @trial is not none and keeps_place(before, self) }
  claim if action is :restore { @trial is none and keeps_place(before, self) }

  @notice = none
  match action {
    :left | :right | :build(_) if @trial is not none => {}
    :left => if @cursor > 0 { @cursor -= 1 }
    :right => @move_right()
    :build(build) => @build(build)
    :previous_gorge => if @level > 0 { @visit(@level - 1) }
    :next_gorge => @visit_next()
    :go_on if @trial is none => (@trial, @is_new_best) = (Trial.new(@design()), false)
    :go_on => if @is_standing() { @visit_next() }
    :restore => if @trial.take() is some(ended) { @last_fall = ended.fall() }
  }

  @drop_stale_fall()
}

// A fall's figure and arrows guide the rebuilding, but would mislead on the best bridge (rule 11)
// or an empty gorge. Many actions can lead to one of those, so this follows them all.
fn Game.drop_stale_fall(edit self) {
  is_at_best = @bests[@level] is some(best) and best.design.bays == @design().bays
  if is_at_best or not @design().bays.any(bay => bay.is_laid()) { @last_fall = none }
}

// Whether a tick would change anything that can be seen.
pub fn Game.is_moving(self) -> Bool {
  @trial is some(current) and current.phase is not :standing | :fallen(_)
}

pub fn Game.is_standing(self) -> Bool { @trial is some(current) and current.phase is :standing }

// A fall's shortfall, from the moment that the arch is seen to hinge until its arrows go.
pub fn Game.shortfall(self) -> Int? {
  claim if @trial is some(current) and result is some(percent) {
    has_margin(current.design, -percent)
  }

  claim if @trial is none and @last_fall is none { result is none }

  current = @trial else return @last_fall?.shortfall
  if current.phase is :striking { none } else { current.shortfall() }
}

fn Game.move_right(edit self) {
  if @cursor + 1 < @design().bays.size { @cursor += 1 }
}

fn Game.build(edit self, build: Build) {
  proved require @trial is none

  match build {
    :change(change) => @change(change)
    :travel(way) => @travel(way)
    :clear => @swap_in(Design.new(@design().gorge), :already_clear)
    :recall_best => @recall_best()
    :mirror(from) => @mirror(from)
  }
}

// Laying moves on to the next bay, even past a block that's there, so one held key fills the span.
fn Game.change(edit self, change: Change) {
  proved require @trial is none

  var after = copy @designs[@level]
  after.apply(@cursor, change) catch refusal {
    @notice = :refused(refusal)
    return
  }

  if after.bays != @design().bays { @step_to(after, @cursor) }
  if change is :lay { @move_right() }
}

fn Game.recall_best(edit self) {
  proved require @trial is none

  if @bests[@level] is some(best) {
    @swap_in(best.design, :already_best)
  } else {
    @notice = :nothing_to_do(:no_best)
  }
}

fn Game.mirror(edit self, from: Half) {
  proved require @trial is none

  after = @design().mirrored(from) catch refusal {
    @notice = :refused(refusal)
    return
  }

  @swap_in(after, :halves_match)
}

// Replaces the whole design, as one change.
fn Game.swap_in(edit self, take design: Design, if_same: NothingToDo) {
  proved require @trial is none and identical(design.gorge, @design().gorge)

  if design.bays == @design().bays {
    @notice = :nothing_to_do(if_same)
  } else {
    @step_to(design, none)
  }
}

fn Game.step_to(edit self, take design: Design, bay: Size?) {
  proved require @trial is none and identical(design.gorge, @design().gorge)

  @histories[@level].record(replace(edit @designs[@level], design), bay)
}

fn Game.travel(edit self, way: Way) {
  proved require @trial is none

  if @histories[@level].travel(way, edit @designs[@level]) is some(step) {
    @cursor = step.bay else @cursor
  } else {
    @notice = :nothing_to_do(if way is :undo { :no_past } else { :no_future })
  }
}

fn Game.visit_next(edit self) {
  if @level + 1 < @designs.size { @visit(@level + 1) }
}

fn Game.visit(edit self, level: Size) {
  require level < @designs.size

  (@level, @cursor, @trial, @last_fall) = (level, 0, none, none)
}

pub fn Game.tick(edit self) {
  // However the arch falls, the design is left alone.
  claim identical(@designs, old @designs) and @level == old @level and @cursor == old @cursor
  claim identical(@histories, old @histories)

  // Once a trial is won, the gorge has a best that's at least as good.
  claim if @trial is some(won) and won.phase is :standing {
    @bests[@level] is some(best)
      and won.least_margin is some(margin)
      and not is_better(won.design, margin, best)
  }

  if edit @trial is some(current) { current.tick() }
  won = @trial?.bridge() else return
  if @bests[@level] is some(best) and not won.beats(best) { return }
  (@bests[@level], @is_new_best) = (won, true)
}
