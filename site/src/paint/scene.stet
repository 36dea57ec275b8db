import ../rules/spotlight { Spotlight }
import ./camera { Camera }

// How the city is being looked at. As `fade` goes from 0 to 1, whatever isn't lit fades away.
pub data Scene { camera: Camera, lit: Spotlight, fade: F64 }

// How solid the specks and clogs are that aren't lit.
pub fn Scene.faintness(self) -> F64 { 1.0 - 0.91 * @fade }
