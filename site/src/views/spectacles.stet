// Switches between pictures as they were painted, and as the keeper's marks correct them.
pub view Spectacles(edit is_on: Bool) {
  <div class="segmented" role="group" aria-label="Show portraits">
    <button class="small" aria-pressed={not @is_on} on.click={@is_on = false}>"As painted"</button>
    <button class="small" aria-pressed={@is_on} on.click={@is_on = true}>"Corrected"</button>
  </div>
}
