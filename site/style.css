@import "stet/look";

@palette { color: #8fd16a }

.stage { position: relative; overflow: hidden; border-radius: 14px; }
.stage canvas { display: block; width: 100%; height: auto; }
#branch { position: absolute; inset: 0; }
