.sketch { position: absolute; inset: 0; z-index: 2; cursor: crosshair; touch-action: none }

.pencil { border: 2px solid #fff; border-radius: 4px; background: #fff3; box-shadow: 0 0 0 1px #0008 }

.grip {
  position: absolute;
  inset: 100% auto auto 100%;
  inline-size: 2cqi;
  block-size: 2cqi;
  translate: -50% -50%;
  border: 1px solid #2a1a0a;
  border-radius: 2px;
  background: #fff;
  cursor: nwse-resize;
}
