// A camera that orbits, pans and approaches a 3D model.

pub module

must only panic explicitly

import ./orientation

pub type Pitch = orientation.Pitch

pub type Yaw = orientation.Yaw

pub type Side = orientation.Side
pub type Style = orientation.Style
pub type Up = orientation.Up
