// The dialog for choosing a chamber. They're all open from the start, so nobody is ever held up.
import icons { Icon }
import locale
import time { Date }
import widgets/dialog
import ./game
import ./messages { Messages }
import ./my_chambers { MyChambers }
import ./progress
import ./rules/daily
import ./rules/room { Room }
import ./rules/temple { Chamber, chambers }
import ./travel
import ./victory { Stars }

pub view Atlas(on.close) {
  var today = locale.local_date(Clock.now())

  // A day's floor takes a moment to build, so it's only built here if there's a run to check.
  var todays_floor: Chamber? = none
  live has_daily_run = @today is some(today) and progress.shelf.has(daily.key_on(today))

  // The atlas may be left open past midnight.
  task follow_the_date {
    loop {
      await sleep(1s)
      @today = locale.local_date(Clock.now())
    }
  }

  task build_todays_floor {
    restart on @today, @has_daily_run

    @todays_floor = none
    date = locale.local_date(Clock.now()) else return
    if daily.key_on(date) == game.entered.key {
      @todays_floor = game.entered
    } else if @has_daily_run {
      @todays_floor = daily.chamber_on(date)
    }
  }

  fn choose_daily() {
    date = locale.local_date(Clock.now()) else return
    travel.go_to(daily.chamber_on(date))
  }

  <dialog.Dialog class="atlas" aria-label="Chambers" on.close={on.close()}>
    <header>
      <h2>"Chambers"</h2>
      <p>"{progress.records.total_stars()} of {3 * chambers.size} stars"</p>
      <button class="ghost icon" aria-label="Close" on.click={on.close()}>
        <Icon name={icons.x}/>
      </button>
    </header>
    <Messages is_in_dialog/>
    if @today is some(today) {
      <Daily today={today} floor={@todays_floor} on.choose={choose_daily()}/>
    }
    <button class="plain door build" on.click={travel.go_to_workshop()}>
      <Icon name={icons.hammer}/>
      <span><b>"Workshop"</b><small>"Build a chamber, and send it to a friend."</small></span>
    </button>
    <div class="doors">
      for index, chamber in chambers key index {
        <Door
          label="{index + 1}. {progress.my_chambers.name_of(chamber)}"
          chamber={chamber}
          on.choose={travel.go_to(chamber)}
        />
      }
    </div>
    <MyChambers on.choose={travel.go_to(value)}/>
  </dialog.Dialog>
}

view Daily(today: Date, floor: Chamber?, on.choose) {
  <button class="plain door daily" on.click={on.choose()}>
    <Icon name={icons.calendar_days}/>
    <span>
      <b>"Today's floor"</b>
      <small>
        if progress.records.best.get(daily.key_on(today)) is some(best) {
          "You've opened it in {best} steps."
        } else {
          "A new chamber each day, and the same for everyone."
        }
      </small>
      if floor is some(chamber) { <RunMark chamber={chamber}/> }
    </span>
  </button>
}

pub view Door(label: Str, chamber: Chamber, on.choose) {
  live is_current = chamber.key == game.entered.key

  <button
    class="plain door"
    aria-current={@is_current}
    autofocus={@is_current}
    on.click={on.choose()}
  >
    <Miniature room={chamber.start}/>
    <span>
      <b>{label}</b>
      <Stars count={progress.records.stars(chamber)}/>
      <small>
        if progress.records.best.get(chamber.key) is some(best) {
          "Best {best}, par {chamber.par}"
        } else {
          "Par {chamber.par}"
        }
      </small>
      <RunMark chamber={chamber}/>
    </span>
  </button>
}

view RunMark(chamber: Chamber) {
  live steps = game.steps_under_way(chamber)

  if @steps > 0 {
    <span class="under-way">"{@steps.with_noun("step", "steps")} under way"</span>
  }
}

view Miniature(room: Room) {
  live half = F64(room.floor.radius) + 0.7

  <svg class="miniature" viewBox="{-@half} {-@half} {2.0 * @half} {2.0 * @half}" aria-hidden="true">
    for index, post in room.floor.posts key index {
      <circle class="post" cx={post.east} cy={-post.north} r="0.36"/>
    }
    for stone in room.stones key stone.symbol {
      <g class="{stone.symbol.name}">
        <rect
          x={F64(stone.tile.east) - 0.45}
          y={F64(-stone.tile.north) - 0.45}
          width="0.9"
          height="0.9"
        />
        <circle class="carving" cx={stone.carving.east} cy={-stone.carving.north} r="0.3"/>
      </g>
    }
  </svg>
}
