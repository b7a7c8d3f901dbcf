// The pictures of the coin's insides and surfaces, from which each frame is drawn.
import graphics as g

// The lists are for the obverse and then the reverse. `steel` is that of the dies that began it.
pub data Maps { surfaces: List<g.Texture>, steel: List<g.Texture>, stress: g.Texture }
