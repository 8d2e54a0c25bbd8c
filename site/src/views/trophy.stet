import ../state/awards { Metal }

// A small record, which is plain black until it's been won.
pub view Trophy(metal: Metal?) {
  <span class="trophy" class.silver={metal == Metal.silver} class.gold={metal == Metal.gold}></span>
}
