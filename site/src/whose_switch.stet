// The switch between a person's own list and everyone's.
import router

// `screen` is the address of a screen that has an `everyone` parameter.
pub view WhoseSwitch(label: Str, screen: Href, everyone: Bool) {
  <div class="segmented" role="group" aria-label={label}>
    <button aria-pressed={not everyone} on.click={router.replace(screen)}>"Mine"</button>
    <button aria-pressed={everyone} on.click={router.replace("{screen}?everyone=true")}>
      "Everyone's"
    </button>
  </div>
}
