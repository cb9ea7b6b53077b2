test "every frame of the scene fits, whether or not the artwork is known" {
  sheet = artwork()
  for frame in 0..120 {
    expect beamfx.weave(effects_at(frame), base(), sheet) succeeds
    expect beamfx.weave(effects_at(frame), base()) succeeds
  }
}
