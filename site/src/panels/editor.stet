// The form in which a day is made or changed.
import icons { Icon }
import widgets/dialog
import ../game/design { max_tourists }
import ../game/draft { Draft }
import ../rules/papers { Stamp }
import ../scene/stamp_mark { emblem }
import ../editing
import ../screens { Job }

pub view Editor(job: Job) {
  // It's what the draft began from. `job` moves on from that if another tab edits the day.
  var base = job
  var draft = Draft(job.start)

  task follow_other_tabs {
    restart on job

    if @draft == Draft(@base.start) {
      @base = job
      @draft = Draft(job.start)
    }
  }

  action save() {
    skip if running

    made = @draft.design() else return
    some(:mine(id, _)) = @base.target else return editing.add_day(made)
    if @draft.has_same_tourists() and @base.target == job.target {
      merged = made.saved_over(@base.start, job.start)
      if merged.is_within_limits() { return editing.revise_day(id, merged, false) }

      // A name clashes with another tab's. The form now shows both, with the reason.
      @base = job
      @draft = Draft(merged)
    } else if await dialog.confirm(
      "Change who's in the tour group?",
      detail: "Adding or removing a tourist clears this day's recordings, Undo and wins.",
      accept: "Clear and save",
      decline: "Keep editing",
      is_destructive: true,
    ) {
      editing.revise_day(id, made, true)
    }
  }

  <form class="editor panel" on.submit={save()}>
    <h2>
      if job.target is none { "A new day" } else { "Edit this day" }
    </h2>
    <Entry label="Title" text={edit @draft.title} problem={@draft.problem(:title)} autofocus/>
    <h3>"Tourists"</h3>
    for i, tourist in @draft.tourists {
      <Tourist draft={edit @draft} row={i} id={tourist.id}/>
    }
    <div class="row">
      <button
        type="button"
        disabled={@draft.tourists.size >= max_tourists}
        on.click={@draft.add_tourist()}
      >
        <Icon name={icons.plus}/>"Add a tourist"
      </button>
      <small class="muted">"A day has 1 to {max_tourists} tourists."</small>
    </div>
    <h3>"Windows"</h3>
    for i, hours in @draft.windows {
      name = hours.window.title
      <div class="window stamp-{hours.window.name}" role="group" aria-label={name}>
        <b><Icon name={emblem(hours.window)}/> " {name}"</b>
        <Entry
          label="Takes (s)"
          of={name}
          text={edit @draft.windows[i].takes}
          problem={@draft.problem(:takes(i))}
          inputmode="numeric"
        />
        <Entry
          label="Opens"
          of={name}
          text={edit @draft.windows[i].opens}
          problem={@draft.problem(:opens(i))}
          inputmode="numeric"
        />
        <Entry
          label="Join by"
          of={name}
          text={edit @draft.windows[i].last_entry}
          problem={@draft.problem(:last_entry(i))}
          inputmode="numeric"
        />
      </div>
    }
    <footer>
      <button type="button" on.click={screens.cancel(job)}>"Cancel"</button>
      <button class="primary" disabled={@draft.design() is none}>"Save"</button>
    </footer>
  </form>
}

view Tourist(edit draft: Draft, row: Int, id: Int) {
  live who = "Tourist {row + 1}"

  <div class="tourist" role="group" aria-label={@who}>
    <Entry
      label="Name"
      of={@who}
      text={edit @draft.tourists[row].name}
      problem={@draft.problem(:name(row))}
      autofocus={id >= @draft.first_size}
    />
    <Entry
      label="Arrives"
      of={@who}
      text={edit @draft.tourists[row].arrives}
      problem={@draft.problem(:arrives(row))}
      inputmode="numeric"
    />
    <button
      type="button"
      class="ghost icon"
      aria-label="Remove tourist {row + 1}"
      disabled={@draft.tourists.size == 1}
      on.click={@draft.remove_tourist(id)}
    >
      <Icon name={icons.trash_2}/>
    </button>
    <div class="wants">
      for stamp in Stamp.all {
        <label class="stamp-{stamp.name}">
          <input
            type="checkbox"
            aria-label="{@who}: {stamp.title}"
            checked={@draft.tourists[row].wants.has(stamp)}
            on.change={@draft.tourists[row].tick(stamp, checked)}
          />
          {stamp.title}
        </label>
      }
      <Problem text={@draft.problem(:wants(row))}/>
    </div>
  </div>
}

// `of` tells a screen reader whose field this is.
view Entry(label: Str, edit text: Text, problem: Text?, of: Str = "", ...input) {
  <label>
    {label}
    <input
      aria-label={if of.is_empty() { "{label}" } else { "{of}: {label}" }}
      aria-invalid={problem is not none}
      autocomplete="off"
      dir="auto"
      value={edit @text}
      ...
    />
    <Problem text={problem}/>
  </label>
}

view Problem(text: Text?) {
  if text is some(reason) { <small class="problem" role="alert">{reason}</small> }
}
