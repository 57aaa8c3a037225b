// The maker's name and look, and how many top spots her page has. Each change shows at once.
import uploads
import widgets/toasts
import ./emoji_field { EmojiField }
import ./photo { CropDialog, is_picture }
import ./rules/plan { Theme }
import ./rules/schedule { max_spots }
import ./store

pub view ProfileForm() {
  live profile = store.plan.profile

  <div class="profile">
    <div class="stack">
      <label>
        "Name"
        <input
          autocomplete="off"
          placeholder="My links"
          value={@profile.name}
          on.input={store.retype_profile(it => it.name = copy value)}
          on.blur={store.finish_typing()}
        />
      </label>
      <label>
        "One line about you"
        <input
          autocomplete="off"
          value={@profile.bio}
          on.input={store.retype_profile(it => it.bio = copy value)}
          on.blur={store.finish_typing()}
        />
      </label>
      <PortraitPicker/>
    </div>
    <div class="stack">
      <ThemePicker/>
      <SpotsPicker/>
    </div>
  </div>
}

view PortraitPicker() {
  var chosen: File? = none
  live profile = store.plan.profile

  action choose(file: File) {
    restart if running

    if await is_picture(file) {
      @chosen = file
    } else {
      toasts.show("That file isn’t a picture that this browser can read.", kind: :error)
    }
  }

  fn use_photo(photo: List<u8>) {
    store.change_profile(it => it.photo = copy photo)
    @chosen = none
  }

  <div class="portrait-picker">
    if @profile.photo is none {
      <EmojiField
        emoji={@profile.emoji}
        on.pick={store.retype_profile(it => it.emoji = copy value)}
        on.finish={store.finish_typing()}
      />
    }
    <uploads.FileButton
      accept="image/*"
      multiple={false}
      on.files={for file in value { choose(file) }}
    >
      "Choose a photo"
    </uploads.FileButton>
    if @profile.photo is not none {
      <button class="ghost" on.click={store.change_profile(it => it.photo = none)}>
        "Remove the photo"
      </button>
    }
  </div>
  if @chosen is some(file) {
    <CropDialog file={file} on.crop={use_photo(value)} on.close={@chosen = none}/>
  }
}

view ThemePicker() {
  <div class="picker" role="group" aria-labelledby="themes-label">
    <span id="themes-label">"Colors"</span>
    <div class="themes">
      for theme in Theme.all {
        <button
          class="plain theme-{theme.name}"
          aria-pressed={theme == store.plan.profile.theme}
          on.click={store.change_profile(it => it.theme = theme)}
        >
          <span class="swatch"></span>
          {theme.label}
        </button>
      }
    </div>
  </div>
}

view SpotsPicker() {
  <div class="picker" role="group" aria-labelledby="spots-label">
    <span id="spots-label">"Top spots"</span>
    <div class="segmented">
      for spots in 1..=max_spots {
        <button
          aria-label={spots.with_noun("top spot", "top spots")}
          aria-pressed={spots == store.plan.spots}
          on.click={store.set_spots(spots)}
        >
          "{spots}"
        </button>
      }
    </div>
    <small class="muted">
      "They go to the active blocks with the highest priority. In a tie, the block that’s higher in your list wins."
    </small>
  </div>
}
