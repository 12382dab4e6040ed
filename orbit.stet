// A camera that orbits, pans and approaches a 3D model.

pub module

must only panic explicitly

import ./camera
import ./controls
import ./inputs
import ./orientation

pub type Camera = camera.Camera
pub type Settings = camera.Settings
pub type View = camera.View
pub type Goal = camera.Goal
pub type Clip = camera.Clip
pub type DepthRange = camera.DepthRange
pub type Projection = camera.Projection
pub type Side = orientation.Side
pub type Style = orientation.Style
pub type Up = orientation.Up

pub type Controls = controls.Controls
pub type Speeds = controls.Speeds
pub type Event = controls.Event
pub type Drag = controls.Drag
pub type Key = controls.Key
pub type Probe = controls.Probe

pub type Problem = inputs.Problem

// The ranges of the fields above.
pub type Clearance = camera.Clearance
pub type Farthest = camera.Farthest
pub type FieldOfView = camera.FieldOfView
pub type Fill = camera.Fill
pub type Stride = camera.Stride
pub type FlightSpeed = controls.FlightSpeed
pub type OrbitSpeed = controls.OrbitSpeed
pub type ZoomSpeed = controls.ZoomSpeed
pub type Extent = inputs.Extent
pub type Viewport = inputs.Viewport
pub type Pitch = orientation.Pitch
pub type Yaw = orientation.Yaw
