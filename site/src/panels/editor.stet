// The form in which a day is made or changed.
import icons { Icon }
import widgets/dialog
import ../game/design { max_tourists }
import ../game/draft { Draft }
import ../game/form { Form, Job, Version }
import ../rules/papers { Stamp }
import ../scene/stamp_mark { emblem }
import ../editing
import ../screens

// `present` is the job's day as it now stands.
pub view Editor(job: Job, present: Version) {
  var form = Form(present)

  task follow_other_tabs {
    restart on present

    @form.follow(present)
  }

  action save() {
    skip if running

    outcome = @form.outcome(job, present) else return
    match outcome {
      :add(design) => editing.add_day(design)
      :revise(id, design) => editing.revise_day(id, design)
      :regroup(id, design) => if await agrees_to_clear() { editing.regroup_day(id, design) }
      :clash(shown) => @form = shown
    }
  }

  <form class="editor panel" on.submit={save()}>
    <h2>
      if job is :make(_) { "A new day" } else { "Edit this day" }
    </h2>
    <Entry
      label="Title"
      text={edit @form.draft.title}
      problem={@form.draft.problem(:title)}
      autofocus
    />
    <h3>"Tourists"</h3>
    for i, tourist in @form.draft.tourists {
      <Tourist draft={edit @form.draft} row={i} id={tourist.id}/>
    }
    <div class="row">
      <button
        type="button"
        disabled={@form.draft.tourists.size >= max_tourists}
        on.click={@form.draft.add_tourist()}
      >
        <Icon name={icons.plus}/>"Add a tourist"
      </button>
      <small class="muted">"A day has 1 to {max_tourists} tourists."</small>
    </div>
    <h3>"Windows"</h3>
    for i, hours in @form.draft.windows {
      name = hours.window.title
      <div class="window stamp-{hours.window.name}" role="group" aria-label={name}>
        <b><Icon name={emblem(hours.window)}/> " {name}"</b>
        <Entry
          label="Takes (s)"
          of={name}
          text={edit @form.draft.windows[i].takes}
          problem={@form.draft.problem(:takes(i))}
          inputmode="numeric"
        />
        <Entry
          label="Opens"
          of={name}
          text={edit @form.draft.windows[i].opens}
          problem={@form.draft.problem(:opens(i))}
          inputmode="numeric"
        />
        <Entry
          label="Join by"
          of={name}
          text={edit @form.draft.windows[i].last_entry}
          problem={@form.draft.problem(:last_entry(i))}
          inputmode="numeric"
        />
      </div>
    }
    <footer>
      <button type="button" on.click={screens.cancel_editing()}>"Cancel"</button>
      <button class="primary" disabled={@form.draft.design() is none}>"Save"</button>
    </footer>
  </form>
}

fn agrees_to_clear() -> Bool {
  await dialog.confirm(
    "Change who's in the tour group?",
    detail: "Adding or removing a tourist clears this day's recordings, Undo and wins.",
    accept: "Clear and save",
    decline: "Keep editing",
    is_destructive: true,
  )
}

view Tourist(edit draft: Draft, row: Int, id: Int) {
  live who = "Tourist {row + 1}"

  <div class="tourist" role="group" aria-label={@who}>
    <Entry
      label="Name"
      of={@who}
      text={edit @draft.tourists[row].name}
      problem={@draft.problem(:name(row))}
      autofocus={id >= @draft.first_size}
    />
    <Entry
      label="Arrives"
      of={@who}
      text={edit @draft.tourists[row].arrives}
      problem={@draft.problem(:arrives(row))}
      inputmode="numeric"
    />
    <button
      type="button"
      class="ghost icon"
      aria-label="Remove tourist {row + 1}"
      disabled={@draft.tourists.size == 1}
      on.click={@draft.remove_tourist(id)}
    >
      <Icon name={icons.trash_2}/>
    </button>
    <div class="wants">
      for stamp in Stamp.all {
        <label class="stamp-{stamp.name}">
          <input
            type="checkbox"
            aria-label="{@who}: {stamp.title}"
            checked={@draft.tourists[row].wants.has(stamp)}
            on.change={@draft.tourists[row].tick(stamp, checked)}
          />
          {stamp.title}
        </label>
      }
      <Problem text={@draft.problem(:wants(row))}/>
    </div>
  </div>
}

// `of` tells a screen reader whose field this is.
view Entry(label: Str, edit text: Text, problem: Text?, of: Str = "", ...input) {
  <label>
    {label}
    <input
      aria-label={if of.is_empty() { "{label}" } else { "{of}: {label}" }}
      aria-invalid={problem is not none}
      autocomplete="off"
      dir="auto"
      value={edit @text}
      ...
    />
    <Problem text={problem}/>
  </label>
}

view Problem(text: Text?) {
  if text is some(reason) { <small class="problem" role="alert">{reason}</small> }
}
