import icons { Icon }
import ../state/stage

// One picture is large and the other is small, and a button on the small one swaps them.
pub view Picture(title: Str, hint: Str, is_large: Bool, children: view()) {
  <figure class="picture" class.large={is_large}>
    children()
    <figcaption>{title} <small>{hint}</small></figcaption>
    if not is_large {
      <button
        class="swap small icon"
        aria-label="Enlarge: {title}"
        data-tip="Enlarge"
        on.click={stage.swap_pictures()}
      >
        <Icon name={icons.maximize_2}/>
      </button>
    }
  </figure>
}
