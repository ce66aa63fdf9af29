.masthead {
  position: relative;
  display: flex;
  flex-wrap: wrap;
  gap: 12px;
  align-items: center;
  justify-content: space-between;
}

/* The stars thin out behind the words, where they'd pass for punctuation. */
.sky {
  position: absolute;
  top: -20px;
  z-index: -1;
  width: 100%;
  height: 90px;
  mask: linear-gradient(to right, transparent 30rem, #000 34rem calc(100% - 32rem), transparent calc(100% - 28rem));
}

.stars { stroke: #fff; stroke-width: 1.8; stroke-linecap: round; opacity: 0.7 }
.moon { fill: #fff3cf; filter: drop-shadow(0 0 8px #fff3cf88) }
