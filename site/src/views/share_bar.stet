// A bar that's divided as a cost is.
import ../phrases
import ../rules/shares { Share }

pub view ShareBar(left_share: Share) {
  <div class="share-bar" aria-hidden="true">
    <span class={phrases.color(:left)} style.width="{left_share / 100}%"></span>
    <span class={phrases.color(:right)}></span>
  </div>
}
