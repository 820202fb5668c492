// What every shader needs to know about one frame.
import math { tau }
import shading { Camera2d, Rgb, cos, rgb, saturate, smoothstep }
import ../viewport { Viewport }

const day_seconds: F32 = 240

// `pixel` is the width of a CSS pixel in meters, and `night` runs from 0 to 1.
pub data Scene { camera: Camera2d, pixel: F32, seconds: F32, light: Rgb, night: F32 }

// The day begins in the morning. It's never very bright, so that trails always stand out.
pub fn Scene.new(viewport: Viewport, ticks: Int) -> Scene {
  seconds = F32(ticks) / 60
  sun_height = cos(seconds / day_seconds * tau - 0.5)
  night = smoothstep(0.15, -0.6, sun_height)
  (noon, sunset, moonlight) = (rgb(1, 1, 0.95), rgb(1.05, 0.62, 0.58), rgb(0.11, 0.27, 0.55))
  light = sunset.mix(noon, smoothstep(0.05, 0.8, sun_height)).mix(moonlight, night)
  Scene { camera: viewport.camera(), pixel: viewport.meters_per_pixel(), seconds, light, night }
}

// How much of a pixel a shape covers, if the pixel is `outside` its edge by this much.
pub fn coverage(outside: F32, pixel: F32) -> F32 { saturate(0.5 - outside / pixel) }

// Fine detail fades in, from 0 to 1, as the view comes close enough to show it.
pub fn Scene.closeness(self) -> F32 { smoothstep(11, 4, @pixel) }
