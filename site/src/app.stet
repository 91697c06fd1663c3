import icons { Icon }
import widgets/dialog
import widgets/tabs
import widgets/toasts
import widgets/tooltips
import ./panels/controls { Controls }
import ./panels/manifest { Flags, Manifest }
import ./panels/day_list { DayList }
import ./panels/editor { Editor }
import ./panels/sharing { BrowserCopier, Copier }
import ./panels/timeline { Timeline }
import ./panels/stage { Stage }
import ./panels/briefing { Briefing }
import ./panels/week { Week }
import ./game/game { Game }
import ./panels/posters { Finale, Welcome }
import ./keys
import ./panels/help { Help }
import ./panels/pad { Pad }
import ./saving
import ./screens
import ./session

with Copier = BrowserCopier {}

// Neither of these can be undone, so each is asked about first.
claim before saving.delete_day(_) { dialog.confirm returned true }
claim before saving.regroup_day(_, _) { dialog.confirm returned true }

view Page() {
  // The editor and the list can be long, and a day shouldn't open scrolled to where they were left.
  task start_at_top {
    restart on screens.screen is :day

    Window.scroll_into_view("top")
  }

  <div class="page dark" on.keydown={keys.press(event)}>
    <header id="top">
      <h1>"In Line Behind Myself"</h1>
      <Week/>
      <Tools/>
    </header>
    <main>
      <tabs.Panel id="days" class="today">
        if not screens.has_begun {
          <Welcome/>
        } else if screens.screen is :list {
          <DayList mine={saving.saves.mine}/>
        } else if screens.screen is :editor(job, _) {
          if job.present(saving.saves.mine) is some(present) {
            <Editor job={job} present={present}/>
          }
        } else if session.play.phase is :won {
          <Finale play={session.play}/>
        } else {
          <Desk play={session.play}/>
        }
      </tabs.Panel>
    </main>
    if saving.is_overtaken {
      <p class="overtaken alert warning" role="alert">
        "Your changes couldn't be saved on this device, and another tab has saved since. "
        "This tab can't save over that. Reload to drop them, and carry on from the other's work."
      </p>
    }
    <dialog.ConfirmDialog/>
    <toasts.ToastList/>
    <tooltips.Tooltips/>
  </div>
}

view Desk(play: Game) {
  <div class="desk">
    <div class="wide-side">
      <Stage play={play}/>
      <Pad play={play}/>
      <Timeline play={play}/>
    </div>
    <div class="narrow-side">
      <Briefing play={play}/>
      <Controls play={play}/>
      <Flags level={play.level} replay={play.replay}/>
      <Manifest level={play.level} replay={play.replay} second={play.second()}/>
    </div>
  </div>
}

view Tools() {
  var shows_help = false

  <div class="tools">
    <Tool
      label={if saving.is_sound_on { "Turn sound off" } else { "Turn sound on" }}
      icon={if saving.is_sound_on { icons.volume_2 } else { icons.volume_x }}
      on.click={saving.toggle_sound()}
    />
    <Tool label="How to play" icon={icons.circle_question_mark} on.click={@shows_help = true}/>
  </div>
  if @shows_help { <Help on.close={@shows_help = false}/> }
}

view Tool(label: Str, icon: icons.Drawing, ...button) {
  <button class="ghost icon" aria-label={label} data-tip={label} ...><Icon name={icon}/></button>
}
