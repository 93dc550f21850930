.scene {
  --iron: light-dark(#33323d, #14151c);
  --steel: light-dark(#6d7280, #a9b0c2);
  --brass: #e0a93b;
  --dark-brass: #96691a;
  --timber: light-dark(#8a5a36, #7a5236);
  --livery: light-dark(#b8352c, #b5392f);
  --cream: #fff6df;

  display: block;
  width: 100%;
  border-radius: 14px 14px 0 0;
  height: min(max(39vh, 16rem), 43vw, 27rem);
  font-weight: 700;
  text-anchor: middle;
  stroke-linecap: round;
  stroke-linejoin: round;
  user-select: none;
}
