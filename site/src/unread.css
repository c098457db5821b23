/* It stops short of the top and the bottom, since a message can't be read while only its edge shows. */
.sight-sensor { position: absolute; inset: 1.5rem 0; pointer-events: none }
