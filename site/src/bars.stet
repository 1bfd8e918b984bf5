// The bars above a range's slider.

// How common each reading is. Square roots keep the dry days from flattening all the wet ones.
pub view Bars(heights: [Int], first_lit: Int, last_lit: Int) {
  live tallest = F64(max(heights.max() else 1, 1))

  <div class="bars" aria-hidden="true">
    for i, height in heights key i {
      <span
        class.lit={first_lit <= i <= last_lit}
        style.height="{100.0 * (F64(height) / @tallest).sqrt()}%"
      ></span>
    }
  </div>
}
