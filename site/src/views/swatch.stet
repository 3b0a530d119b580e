import ../rules/dye { Dye }

// A small square of cloth. The words beside it name its color.
pub view Swatch(dye: Dye) {
  <span class="swatch" style.background-color={dye.color}></span>
}
