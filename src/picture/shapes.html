<g id="shape-car">
  <rect x="-7.2" y="-4.2" width="14.4" height="8.4" rx="2.8"/>
  <path d="M1.6-3l2.4-.3v6.6l-2.4-.3zM-3.6-2.8l-1.6-.2v6l1.6-.2z" fill="#22303a"/>
</g>
<g id="shape-camper">
  <rect x="2" y="-4.8" width="9.2" height="9.6" rx="2.8"/>
  <path d="M6-4h2.8v8h-2.8z" fill="#22303a"/>
  <rect x="-11.2" y="-5.8" width="17.6" height="11.6" rx="2.2"/>
  <rect x="-9.4" y="-3.2" width="13.4" height="6.4" rx="1.5" fill="#fffdf4"/>
  <path d="M-7.4-1.7h3.4v3.4h-3.4zM-1.4-1.7h3.4v3.4h-3.4z" fill="#6d93a8"/>
</g>
<g id="shape-lorry">
  <rect x="11" y="-5.4" width="8.2" height="10.8" rx="2"/>
  <path d="M15.6-4.4h2.2v8.8h-2.2z" fill="#22303a"/>
  <rect x="-19.2" y="-5.8" width="29" height="11.6" rx="1"/>
  <path d="M-18-3.4h26.6M-18 0h26.6M-18 3.4h26.6" stroke="#a8742f" stroke-width="2"/>
</g>
<g id="shape-tractor">
  <path d="M-8-6.4h7.4v12.8h-7.4zM3-5h4.4v10h-4.4z" fill="#14191d"/>
  <rect x="-2" y="-2.6" width="10" height="5.2" rx="1"/>
  <rect x="-7.6" y="-4" width="7.6" height="8" rx="1.4"/>
</g>
<g id="shape-tree">
  <circle cx="2" cy="2" r="10" fill="#22303a" fill-opacity="0.15"/>
  <circle r="10" fill="#5b8c5a"/>
  <circle cx="-2" cy="-2" r="6" fill="#79a86e"/>
</g>
